// Reads one line of the player's.
import ./commands
import ./context { Context }
import ./destinations
import ./explaining { Offer }
import ./game_commands
import ./hedges
import ./names { Muddle }
import ./objections
import ./phrases { Phrase }
import ./reports { Act }
import ./speech { Speech }
import ./words

pub type Move =
  | act(Act)
  | speak(Speech, is_marked: Bool)
  | explain(Offer)
  | muddled(Muddle)
  | look
  | story
  | hint
  | skip
  | help
  | quit

pub const help: List<Text> = [
  "DO things, by their real or pretend names. Each takes a turn:",
  "- put the duck in the water (or on the edge, the ship, my head...)",
  "- take, push, dunk, squeeze, flip, fly, tickle or fix the duck",
  "- pour water on the duck, splash, scoop a beard, wait, pull the plug",
  "SAY things. Words take no time, and move nothing:",
  "- the comb is a shark (gives a spare thing a role)",
  "- pretend the shark is a dentist (changes a role)",
  "- because a whale sat on it (explains a mishap)",
  "- skip (asks Nell for the next bit)",
  "- say ahoy there, I command the ship to fly, sorry",
  "ALSO: look (the real tub), story (who is who), hint, help, quit",
]

// Only a line's first command is carried out.
pub data Reading { move: Move, has_more_commands: Bool = false }

pub fn read(context: Context, line: Str, is_an_answer: Bool = false) -> Reading {
  reader = Reader { context, line }
  if speech.is_marked(line) { return Reading { move: :speak(reader.speech(), true) } }
  typed = words.split(line)
  if typed.is_empty() { return Reading { move: :hint } }
  is_sentence = words.has_any(typed, ["is", "am", "are"])
  all: List<Phrase> = if is_sentence { [] } else { phrases.cut(context.stage, line) }
  if reader.first_command(all) is some(reading) { return reading }

  plain = commands.plain_words(context.stage, line)
  if game_commands.whole_line(context.stage, line, plain) is some(move) { return Reading { move } }
  said = reader.speech()
  is_failed_command = not is_sentence
    and said.form is :remark(_)
    and (has_unknown_verb(typed) or has_unknown_verb(plain))

  // "If the sponge sinks" only has the shape of "lick the sponge".
  opens_with_a_warning = all.first_where(phrase => not phrase.words.is_empty())?.mood == :warning
  if is_failed_command and not opens_with_a_warning {
    return Reading { move: :muddled(:unknown_verb) }
  }

  is_mere_talk = is_failed_command
    or (is_an_answer and all.any(phrase => phrase.mood is :figure))
    or reader.only_mentions_a_command(all)
  Reading { move: :speak(if is_mere_talk { said.as_mere_talk() } else { said }, false) }
}

// Reads a line while Nell is waiting for the player to make something up. It's speech if it would
// be with its hedges, as "maybe splash" is, or without them, as "maybe the sponge" is.
pub fn read_answer(context: Context, line: Str) -> Reading {
  whole = read(context, line, is_an_answer: true)
  plain = hedges.dropped_from(line)
  if plain == line { return whole }
  is_marked = speech.is_marked(line) or speech.is_marked(plain)
  if read(context, plain, is_an_answer: true).move is :speak(said, _) {
    return Reading { move: :speak(said, is_marked) }
  }

  :speak(hedged, _) = whole.move else return whole
  if hedged.is_mere_talk { return whole }
  Reading { move: :speak(speech.read(context, plain), is_marked) }
}

// "Lick the soap" was meant as a command, so Nell mustn't hear "soap" in it.
fn has_unknown_verb(typed: [Text]) -> Bool {
  typed is [_, "the", name, ..] and names.real_thing(name) is not none
}

// Whether a phrase that follows a command is another, even one that the hands can't do.
fn is_command(phrase: Phrase) -> Bool {
  first = phrase.words.first() else return false
  if phrase.mood is :figure or not commands.can_begin_a_command(first) { return false }
  commands.has_known_verb(phrase.words)
    or game_commands.in_words(phrase.words) is not none
    or speech.is_marked(first)
    or has_unknown_verb(phrase.words)
    or (phrase.conjunction is not none and phrase.words is [_, "the" | "it", ..])
}

data Reader { context: Context, line: Str }

fn Reader.speech(self) -> Speech { speech.read(@context, @line) }

// A command may follow a comma, as in "aye aye, push the ship", but "whales swim and splash" is
// talk.
fn Reader.first_command(self, all: [Phrase]) -> Reading? {
  before_a_warning = all[..all.find_where(phrase => phrase.mood is :warning) else all.size]
  opening = try before_a_warning.find_where(phrase => not commands.only_leads_in(phrase.words))
  last_command = before_a_warning.find_last_where(is_command)
  if last_command is some(last) and game_commands.opening(@line, all[..last]) is some(move) {
    return Reading { move, has_more_commands: true }
  }

  var is_in_talk = false
  for at, phrase in before_a_warning {
    if phrase.is_after_comma and phrase.conjunction is none | some("then") { is_in_talk = false }
    if is_in_talk or commands.only_leads_in(phrase.words) { continue }
    if phrase.mood is :figure {
      is_in_talk = true
      continue
    }

    has_more_commands = last_command is some(last) and last > at
    end = at + 1 + @rest_of_a_name(phrase.words, all[at + 1..])
    if @hand_command(all[at..end].flat_map(each => each.words), all[end..]) is some(move) {
      // "Wash your hair" looks like a command, but it's addressed to Nell.
      heard = if has_more_commands { phrase.words } else { words.split(@line) }
      if move is :muddled(:unknown_name)
          and objections.is_grown_up_talk(heard)
          and not heard.has("put") {
        return Reading { move: :speak(@speech(), false) }
      }

      return Reading { move, has_more_commands }
    }

    if at == opening and has_more_commands and @is_a_failed_command(phrase) {
      return Reading { move: :muddled(:unknown_verb), has_more_commands }
    }

    is_in_talk = true
  }

  none
}

// Of a line that's speech, whether a figure or a warning may be what kept a command from being
// done.
fn Reader.only_mentions_a_command(self, all: [Phrase]) -> Bool {
  all.any(phrase => phrase.mood is not :plain)
    and all.any(phrase => phrase.mood is :plain and @act(phrase.words) is not none)
}

fn Reader.is_a_failed_command(self, phrase: Phrase) -> Bool {
  has_unknown_verb(phrase.words)
    and not game_commands.is_a_cry_for_help(@line)
    and @speech().form is :remark(_)
}

// How many of the later phrases it takes to finish the name in "sink the big, old, black piano".
fn Reader.rest_of_a_name(self, typed: [Text], later: [Phrase]) -> Int {
  if not commands.ends_inside_a_name(@context.stage, typed) { return 0 }
  for at, phrase in later {
    may_go_on = phrase.words is [first, ..] and commands.can_begin_a_command(first)
    if not may_go_on or phrase.mood is not :plain or is_command(phrase) { return at }
    if phrase.words.size > 1 { return at + 1 }
  }

  later.size
}

// The phrases after a command may supply what it lacks, but never replace what it has.
fn Reader.hand_command(self, typed: [Text], later: [Phrase]) -> Move? {
  var own = commands.with_real_names(@context.stage, typed)

  // "Put the princess in the tower" needs its destination, even if that's all one role's name.
  if own is [.., "put", "the", _] and late_destination(own, later) is none { own = typed }

  end = later.find_where(phrase => not may_be_attached(phrase)) else later.size
  attached = later[..end]
  var command: List<Text> = own, move = @act(own)

  // "Pull it" isn't cut short, even if "it" means nothing.
  if move is some(:muddled(:no_name)) and words.has_any(own, names.pronouns) { return move }
  if attached.first() is some(next) {
    // "Dunk the duck and the cup" names two things.
    whole = @act(own + attached.flat_map(phrase => phrase.words))
    if whole is some(:muddled(:ambiguous(_, _))) { return whole }

    may_go_on = move is some(:muddled(:unknown_name)) or not destinations.names_a_destination(own)
    if move is none | some(:muddled(:no_name)) or (may_go_on and @finishes_a_name(next.words)) {
      command += next.words
      move = @act(command)
    }
  }

  if move is not some(:act(_)) or destinations.names_a_destination(command) { return move }
  phrase = late_destination(command, later) else return move
  completed = @act(command + phrase.words)
  if completed is some(:act(_)) or not phrase.is_after_comma { completed } else { move }
}

fn may_be_attached(phrase: Phrase) -> Bool {
  phrase.mood is :plain and not phrase.is_after_comma and not is_command(phrase)
}

// After "don't put it on the ship", any more places belong to the warning.
fn late_destination(command: [Text], later: [Phrase]) -> read Phrase? {
  end = later.find_where(phrase => if phrase.mood is :warning {
    destinations.names_a_destination(phrase.words)
  } else {
    is_command(phrase)
  }) else later.size

  later[..end].first_where(phrase => destinations.is_destination_for(command, phrase.words))
}

// As "fluffy sponge" does in "put the big and fluffy sponge on the floor".
fn Reader.finishes_a_name(self, phrase: [Text]) -> Bool {
  name = phrase[..phrase.find_where(word => destinations.prepositions.has(word)) else phrase.size]
  if name.size > 2 or words.has_any(name, words.articles) { return false }
  _ = @context.find(name) catch _ { return false }
  true
}

// "Make it a storm cloud" may cast the bottle, but "make it a big storm" mustn't cost the kraken
// its role.
fn Reader.casts_a_spare_thing(self, typed: [Text]) -> Bool {
  at = typed.find("make") else return false
  commands.only_leads_in(typed[..at])
    and speech.read(@context, typed[at..].join(" ")).form is :proposal(thing, _)
    and not @context.stage.roles.has(thing)
}

fn Reader.act(self, typed: [Text]) -> Move? {
  if @casts_a_spare_thing(typed) { return none }
  act = commands.read_act(@context, typed) catch muddle { return :muddled(muddle) }

  :act(try act)
}
