// Reads a command for the hands that may run over several phrases. The phrases after its first may
// supply what it lacks, but never replace what it has.
import ./commands
import ./context { Context }
import ./destinations
import ./moves { Move }
import ./names
import ./phrases { Phrase }
import ./speech
import ./stage { Stage }
import ./words

// Returns none unless the first of the phrases begins such a command.
pub fn read(context: Context, all: [Phrase]) -> Move? {
  end = 1 + rest_of_a_name(context.stage, all[0].words, all[1..])
  later = all[end..]
  own = own_words(context.stage, all[..end].flat_map(phrase => phrase.words), later)
  Attempt(context, own).with_its_object(context, later).with_its_destination(context, later).move
}

// What the words ask of the hands, taken by themselves.
pub fn move_in(context: Context, typed: [Text]) -> Move? {
  if casts_a_spare_thing(context, typed) { return none }
  act = commands.read_act(context, typed) catch muddle { return :muddled(muddle) }
  :act(try act)
}

// "Make it a storm cloud" may cast the bottle, but "make it a big storm" mustn't cost the kraken
// its role.
fn casts_a_spare_thing(context: Context, typed: [Text]) -> Bool {
  at = typed.find("make") else return false
  commands.only_leads_in(typed[..at])
    and speech.read(context, typed[at..].join(" ")).form is :proposal(thing, _)
    and not context.stage.roles.has(thing)
}

// How many of the later phrases it takes to finish the name in "sink the big, old, black piano".
fn rest_of_a_name(stage: Stage, typed: [Text], later: [Phrase]) -> Int {
  if not commands.ends_inside_a_name(stage, typed) { return 0 }
  for at, phrase in later {
    may_go_on = phrase.words is [first, ..] and commands.can_begin_a_command(first)
    if not may_go_on or phrase.mood is not :plain or phrase.is_command() { return at }
    if phrase.words.size > 1 { return at + 1 }
  }

  later.size
}

// "Put the princess in the tower" needs its destination, even if that's all one role's name.
fn own_words(stage: Stage, typed: [Text], later: [Phrase]) -> List<Text> {
  own = commands.with_real_names(stage, typed)
  if own is [.., "put", "the", _] and late_destination(own, later) is none { typed } else { own }
}

// The words of a command so far, and what they ask.
data Attempt { words: List<Text>, move: Move? }

fn Attempt.new(context: Context, take typed: List<Text>) -> Attempt {
  move = move_in(context, typed)
  Attempt { words: typed, move }
}

fn Attempt.with_its_object(take self, context: Context, later: [Phrase]) -> Attempt {
  // "Pull it" isn't cut short, even if "it" means nothing.
  if @move is some(:muddled(:no_name)) and words.has_any(@words, names.pronouns) { return self }
  attached = later[..later.find_where(phrase => not may_be_attached(phrase)) else later.size]
  next = attached.first() else return self

  // "Dunk the duck and the cup" names two things.
  whole = Attempt(context, @words + attached.flat_map(phrase => phrase.words))
  if whole.move is some(:muddled(:ambiguous(_, _))) { return whole }

  may_go_on = @move is some(:muddled(:unknown_name)) or not destinations.names_a_destination(@words)
  needs_more =
    @move is none | some(:muddled(:no_name)) or (may_go_on and finishes_a_name(context, next.words))
  if needs_more { Attempt(context, @words + next.words) } else { self }
}

fn may_be_attached(phrase: Phrase) -> Bool {
  phrase.mood is :plain and not phrase.is_after_comma and not phrase.is_command()
}

// As "fluffy sponge" does in "put the big and fluffy sponge on the floor".
fn finishes_a_name(context: Context, phrase: [Text]) -> Bool {
  name = phrase[..phrase.find_where(word => destinations.prepositions.has(word)) else phrase.size]
  if name.size > 2 or words.has_any(name, words.articles) { return false }
  _ = context.find(name) catch _ { return false }
  true
}

// After a comma, words that make no sense as a place are only talk.
fn Attempt.with_its_destination(take self, context: Context, later: [Phrase]) -> Attempt {
  if @move is not some(:act(_)) or destinations.names_a_destination(@words) { return self }
  phrase = late_destination(@words, later) else return self
  completed = Attempt(context, @words + phrase.words)
  if completed.move is some(:act(_)) or not phrase.is_after_comma { completed } else { self }
}

// After "don't put it on the ship", any more places belong to the warning.
fn late_destination(command: [Text], later: [Phrase]) -> read Phrase? {
  end = later.find_where(phrase => if phrase.mood is :warning {
    destinations.names_a_destination(phrase.words)
  } else {
    phrase.is_command()
  }) else later.size

  later[..end].first_where(phrase => destinations.is_destination_for(command, phrase.words))
}
