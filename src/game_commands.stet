// Recognizes the game's own commands, such as `look` and `skip`. `named_by` alone says which words
// are one, and the rest only find the words to ask it about.
import ./commands
import ./hedges
import ./moves { Move }
import ./phrases { Phrase }
import ./stage { Stage }

// `was_hedged` says that hedges have been dropped from around the words.
fn named_by(typed: [Text], was_hedged: Bool) -> Move? {
  match typed {
    ["look"] => :look
    ["story"] => :story
    ["hint"] => :hint
    ["skip"] | ["skip", "it"] => :skip
    ["help"] => :help
    ["quit"] => :quit
    // The other forms take no hedges, since "maybe Q" could name the friend.
    _ if was_hedged => none
    ["l"] | ["look", "at" | "around", ..] | ["examine", ..] => :look
    ["who" | "cast"] | ["who", "is", "who"] | ["who", "am", "i"] | ["where", ..] => :story
    ["exit" | "q"] => :quit
    else => none
  }
}

// The command that these words are, with any hedges of their own.
pub fn in_words(typed: [Text], was_hedged: Bool = false) -> Move? {
  named_by(typed, was_hedged) else named_by(hedges.dropped_from_a_command(typed), was_hedged: true)
}

// The command that these phrases of the line open with. Its hedges may be phrases of their own, as
// in "um, skip, then splash".
pub fn opening(line: Str, all: [Phrase]) -> Move? {
  if is_a_cry_for_help(line) { return none }
  at = try all.find_where(
    phrase => not commands.only_leads_in(hedges.dropped_from_a_command(phrase.words))
  )
  in_words(
    all[at].words,
    was_hedged: not all[..at].all(phrase => commands.only_leads_in(phrase.words)),
  )
}

// The command that the whole line is. `plain` is its plain words.
pub fn whole_line(stage: Stage, line: Str, plain: [Text]) -> Move? {
  if named_by(plain, was_hedged: false) is some(move) { return move }

  // Only the line's own punctuation shows that "Admiral" is a hedge, or that the rest is quoted.
  if line.has('"') { return none }
  in_words(commands.plain_words(stage, hedges.dropped_from(line)), was_hedged: true)
}

// That's part of the story.
pub fn is_a_cry_for_help(line: Str) -> Bool { line.lower_ascii().contains("help!") }
