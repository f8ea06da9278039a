import random { Rng }
import ./playing {
  enter, follow_hints, game_after, hint, last_reply, maybe_interrupt, one_of, opening_hedges,
  under_way,
}

test "the friend is named without the hedges" {
  (line, friend) = each(
    ("how about a whale?", "the whale"),
    ("maybe Bob", "Bob"),
    ("a whale, Admiral", "the whale"),
    ("um, maybe Bob, Admiral", "Bob"),
    ("I think it's a crab, Admiral", "the crab"),
    ("a rear admiral", "the rear admiral"),
  )
  expect last_reply(under_way + [line]).starts_with("YES. The bottle is {friend}. I was just")
}

test "a hedge doesn't save an answer from an objection" {
  expect last_reply(under_way + [each("perhaps a sponge", "maybe the sponge")])
    == "NO. We don't say sponge. That's the ship."
}

test "the password is kept without the hedges, unless it has nothing else" {
  (line, password) = each(
    ("maybe bananas", "bananas"),
    ("okay, open sesame please", "open sesame"),
    ("maybe", "maybe"),
    ("um, yes please, Admiral", "um yes please admiral"),
    ("um, say please", "please"),
  )
  var game = game_after(under_way + ["a whale"])
  expect enter(edit game, line).starts_with("{password.upper_ascii()}. Don't FORGET it.")
  _ = follow_hints(edit game, until: "What's the secret password?")
  expect enter(edit game, password).starts_with("{password.upper_ascii()}! You may come in.")
}

// The lines that lead to her question about the friend, or to the one about a new password.
fn before_a_question(edit luck: Rng) -> List<Str> {
  if luck.below(2) == 0 { under_way } else { under_way + ["a penguin"] }
}

pub fn hedged(edit luck: Rng, answer: Str) -> Text {
  var line = ""
  for _ in 0..luck.below(4) {
    line += one_of(edit luck, opening_hedges)
    line += one_of(edit luck, [" ", ", ", "... ", " - "])
  }

  line += answer
  for _ in 0..luck.below(3) {
    line += one_of(edit luck, [" please", ", PLEASE", ", Admiral", ",admiral"])
  }

  line + one_of(edit luck, ["", "?", "!"])
}

const answers: [Str] = [
  "giraffe",
  "Bob",
  "Zoë",
  "a sea turtle",
  "a big, bad wolf",
  "a rear admiral",
  "a yes man",
  "it's a crab",
  "the bottle is Captain Pop",
  "pretend the ship is a whale",
  "the captain",
  "the sponge",
  "the soap monster",
  "bedtime",
  "it's only pretend",
  "I don't know",
  "I'm not sure",
  "hello",
  "sorry",
  "the captain is safe",
  "the sponge is the ship and the cup is a whale",
  "the password is bananas",
  "say splash",
  "say hello, splash",
  "\"splash\"",
  "\"ahoy\"",
]

test "a hedged answer does just what the plain answer would" (seed: Int) {
  var luck = random.new(seed)
  var start = game_after(before_a_question(edit luck))
  if each(false, true) { maybe_interrupt(edit luck, edit start) }
  for _ in 0..20 {
    answer = one_of(edit luck, answers)
    line = hedged(edit luck, answer)
    var plainly = copy start, game = copy start
    expect (line, enter(edit game, line)) == (line, enter(edit plainly, answer))
    expect game.bath == start.bath and game.stage.roles == plainly.stage.roles
  }
}

test "hedges are dropped inside quotation marks, and after \"say\"" (seed: Int) {
  var luck = random.new(seed)
  lines = before_a_question(edit luck)
  answer = one_of(edit luck, ["Bob", "a whale", "splash", "hello", "the sponge"])
  frame = one_of(edit luck, ["say $", "\"$\"", "Whisper: \"$\"", "okay, say $"])
  line = frame.replace("$", hedged(edit luck, answer))
  expect (line, last_reply(lines + [line])) == (line, last_reply(lines + ["say {answer}"]))
}

test "dropping a hedge never turns speech into a command, or a command into speech" (seed: Int) {
  var luck = random.new(seed)
  asking = game_after(before_a_question(edit luck))
  not_asking = game_after(["launch the ship"])
  for _ in 0..20 {
    command = one_of(edit luck, [
      "splash", "sink the ship", "pull the plug", "lick the soap", "look", "help", "quit", "skip",
    ])
    line = hedged(edit luck, command)
    usual = not_asking.understand(line)
    if usual.move is :speak(_, _) {
      expect (line, asking.understand(line).move) is (_, :speak(_, _))
    } else {
      expect (line, asking.understand(line)) == (line, usual)
    }
  }
}

test "at any other time, hedges are part of what's said" {
  var game = game_after([]), times_dropped = 0
  while not game.is_over {
    :speak(said, _) = game.understand("maybe Bob").move else panic("expected speech")
    if said.words == ["bob"] { times_dropped += 1 }
    _ = enter(edit game, hint(game))
  }

  expect times_dropped == 2
}
