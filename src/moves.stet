// Reads one line of the player's.
import ./commands
import ./names { Muddle }
import ./objections
import ./reports { Act }
import ./speech { Speech }
import ./stage { Stage }
import ./things { Thing }
import ./words

pub type Move =
  | act(Act)
  | speak(Speech, is_marked: Bool)
  | muddled(Muddle)
  | look
  | story
  | hint
  | help
  | quit

pub const help: [Str] = [
  "DO things, by their real or pretend names. Each takes a turn:",
  "- put the duck in the water (or on the edge, the ship, my head...)",
  "- take, push, dunk, squeeze, flip, fly, tickle or fix the duck",
  "- pour water on the duck, splash, scoop a beard, wait, pull the plug",
  "SAY things. Words take no time, and move nothing:",
  "- the comb is a shark (gives a spare thing a role)",
  "- pretend the shark is a dentist (changes a role)",
  "- say ahoy there, I command the ship to fly, sorry",
  "ALSO: look (the real tub), story (who is who), hint, help, quit",
]

pub fn read(stage: Stage, last_named: Thing?, line: Str) -> Move {
  typed = words.split(line)
  said = speech.read(stage, last_named, line)
  spoken = Move.speak(said, speech.is_marked(line))
  if speech.is_marked(line) { return spoken }
  if typed.is_empty() { return :hint }
  plain = commands.plain_words(stage, line)
  match plain {
    ["look" | "l" | "examine"] | ["look", "at" | "around", ..] | ["examine", ..] => return :look
    ["story" | "who" | "cast"] | ["who", "is", "who"] | ["who", "am", "i"] | ["where", ..] =>
      return :story
    ["hint"] => return :hint
    ["help"] => return :help
    ["quit" | "exit" | "q"] => return :quit
    else => {}
  }

  if words.has_any(typed, ["is", "am", "are"]) { return spoken }

  // A command may come with a comma, as in "aye aye, push the ship".
  for clause in line.split(',') {
    act = commands.read_act(
      commands.plain_words(stage, clause),
      phrase => names.find(stage, last_named, phrase),
    ) catch muddle {
      // "Wash your hair" looks like a command, but it's addressed to Nell.
      is_nagging =
        muddle is :unknown_name and objections.is_grown_up_talk(typed) and not typed.has("put")
      return if is_nagging { spoken } else { :muddled(muddle) }
    }

    if act is some(found) { return :act(found) }
  }

  if said.form is :remark(_) and (has_unknown_verb(typed) or has_unknown_verb(plain)) {
    return :muddled(:unknown_verb)
  }

  spoken
}

// "Lick the soap" was meant as a command, so Nell mustn't hear "soap" in it.
fn has_unknown_verb(typed: [Text]) -> Bool {
  typed is [_, "the", name, ..] and names.real_thing(name) is not none
}
