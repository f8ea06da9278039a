// Reads one line of the player's.
import ./answers { Awaited }
import ./commands
import ./context { Context }
import ./conversation
import ./explaining { Offer }
import ./game_commands
import ./hands
import ./hedges
import ./names { Muddle }
import ./objections
import ./phrases { Phrase }
import ./reports { Act }
import ./speech { Speech }
import ./stage { Stage }
import ./words

pub type Move =
  | act(Act)
  | speak(Speech, is_marked: Bool)
  | explain(Offer)
  | muddled(Muddle)
  | look
  | story
  | hint
  | skip
  | help
  | quit

pub const help: List<Text> = [
  "DO things, by their real or pretend names. Each takes a turn:",
  "- put the duck in the water (or on the edge, the ship, my head...)",
  "- take, push, dunk, squeeze, flip, fly, tickle or fix the duck",
  "- pour water on the duck, splash, scoop a beard, wait, pull the plug",
  "SAY things. Words take no time, and move nothing:",
  "- the comb is a shark (gives a spare thing a role)",
  "- pretend the shark is a dentist (changes a role)",
  "- because a whale sat on it (explains a mishap)",
  "- skip (asks Nell for the next bit)",
  "- say ahoy there, I command the ship to fly, sorry",
  "ALSO: look (the real tub), story (who is who), hint, help, quit",
]

// Only a line's first command is carried out.
pub data Reading { move: Move, has_more_commands: Bool = false }

// What Nell is waiting for can change how a line is read. A reason comes first, since it's never a
// command or an apology. An apology that she's owed comes before any command that follows it.
pub fn read(context: Context, awaited: Awaited, is_owed_an_apology: Bool, line: Str) -> Reading {
  if read_reason(context, awaited, line) is some(move) { return Reading { move } }
  reading = if awaited is :idea { read_idea(context, line) } else { read_as_typed(context, line) }
  if is_owed_an_apology
      and reading.move is :act(_) | :muddled(_)
      and apologizes_first(context, line) {
    return spoken(context, line, is_marked: false)
  }

  reading
}

fn spoken(context: Context, line: Str, is_marked: Bool) -> Reading {
  Reading { move: :speak(speech.read(context, line), is_marked) }
}

// The very words that she's waiting for are her answer, even if they have the form of a reason.
fn read_reason(context: Context, awaited: Awaited, line: Str) -> Move? {
  offer = try explaining.read(context.stage, line)
  said = speech.read(context, line)
  if awaited.is_exactly(said) { :speak(said, true) } else { :explain(offer) }
}

// Whether the line has an apology, with no command before it.
fn apologizes_first(context: Context, line: Str) -> Bool {
  opening = conversation.apology_in(line) else return false
  read_as_typed(context, opening).move is :speak(_, _)
}

// Reads a line while Nell is waiting for the player to make something up. It's speech if it would
// be with its hedges, as "maybe splash" is, or without them, as "maybe the sponge" is.
fn read_idea(context: Context, line: Str) -> Reading {
  whole = read_as_typed(context, line, wants_an_idea: true)
  plain = hedges.dropped_from(line)
  if plain == line { return whole }
  is_marked = speech.is_marked(line) or speech.is_marked(plain)
  if read_as_typed(context, plain, wants_an_idea: true).move is :speak(said, _) {
    return Reading { move: :speak(said, is_marked) }
  }

  :speak(hedged, _) = whole.move else return whole
  if hedged.is_mere_talk { return whole }
  spoken(context, plain, is_marked)
}

// The first of these that fits has the last word:
// 1. A line that's marked as speech is speech, and one with no words asks for a hint.
// 2. A game command that opens a run of commands, as in "look, then splash".
// 3. The first command for the hands.
// 4. A game command that's the whole line. It comes after 3, since "look at..." takes any ending.
// 5. A command with an unknown verb, or else talk.
fn read_as_typed(context: Context, text: Str, wants_an_idea: Bool = false) -> Reading {
  typed = words.split(text)
  if speech.is_marked_with(text, typed) { return spoken(context, text, is_marked: true) }
  if typed.is_empty() { return Reading { move: :hint } }

  line = Line(context.stage, text, typed)
  if line.opening_game_command() is some(reading) { return reading }
  if line.hand_command(context) is some(reading) { return reading }

  plain = commands.plain_words(context.stage, text)
  move = game_commands.whole_line(context.stage, text, plain)
    else line.talk(context, plain, wants_an_idea)
  Reading { move }
}

// A sentence is never a command for the hands, so it isn't cut into phrases.
data Line { text: Str, typed: [Text], is_sentence: Bool, phrases: List<Phrase>, last_command: Int? }

fn Line.new(stage: Stage, text: Str, typed: [Text]) -> Line {
  is_sentence = words.has_any(typed, ["is", "am", "are"])
  all: List<Phrase> = if is_sentence { [] } else { phrases.cut(stage, text) }
  last_command = phrases.before_a_warning(all).find_last_where(phrase => phrase.is_command())
  Line { text, typed, is_sentence, phrases: all, last_command }
}

fn Line.opening_game_command(self) -> Reading? {
  move = try game_commands.opening(@text, @phrases[..(try @last_command)])
  Reading { move, has_more_commands: true }
}

fn Line.hand_command(self, context: Context) -> Reading? {
  opening = @phrases.find_where(phrase => not commands.only_leads_in(phrase.words))
  for at in phrases.starts(@phrases) {
    own = @phrases[at].words
    has_more_commands = @last_command is some(last) and last > at
    if hands.read(context, @phrases[at..]) is some(move) {
      heard: [Text] = if has_more_commands { own } else { @typed }
      is_talk = move is :muddled(:unknown_name) and is_addressed_to_nell(heard)
      if is_talk { return spoken(context, @text, is_marked: false) }
      return Reading { move, has_more_commands }
    }

    if at == opening and has_more_commands and @opens_with_an_unknown_verb(context, own) {
      return Reading { move: :muddled(:unknown_verb), has_more_commands }
    }
  }

  none
}

// "Wash your hair" only looks like a command.
fn is_addressed_to_nell(typed: [Text]) -> Bool {
  objections.is_grown_up_talk(typed) and not typed.has("put")
}

// In "lick the soap, then splash", the splash isn't the first command.
fn Line.opens_with_an_unknown_verb(self, context: Context, opening: [Text]) -> Bool {
  commands.has_unknown_verb(opening)
    and not game_commands.is_a_cry_for_help(@text)
    and speech.read(context, @text).form is :remark(_)
}

// For a line with no command that can be done. `plain` is its plain words.
fn Line.talk(self, context: Context, plain: [Text], wants_an_idea: Bool) -> Move {
  said = speech.read(context, @text)
  is_failed_command = not @is_sentence
    and said.form is :remark(_)
    and (commands.has_unknown_verb(@typed) or commands.has_unknown_verb(plain))

  // "If the sponge sinks" only has the shape of "lick the sponge".
  opens_with_a_warning =
    @phrases.first_where(phrase => not phrase.words.is_empty())?.mood == :warning
  if is_failed_command and not opens_with_a_warning { return :muddled(:unknown_verb) }

  is_mere_talk = is_failed_command
    or (wants_an_idea and @phrases.any(phrase => phrase.mood is :figure))
    or @only_mentions_a_command(context)
  :speak(if is_mere_talk { said.as_mere_talk() } else { said }, false)
}

// Whether a figure or a warning may be what kept a command from being done.
fn Line.only_mentions_a_command(self, context: Context) -> Bool {
  @phrases.any(phrase => phrase.mood is not :plain)
    and @phrases.any(
      phrase => phrase.mood is :plain and hands.move_in(context, phrase.words) is not none
    )
}
