// What Nell takes for the friend's name, for a password, and for a name at the roll call.
import random { Rng }
import ./game { Game, answer, request }
import ./playing {
  enter, follow_hints, game_after, last_reply, maybe_interrupt, one_of, opening_hedges, under_way,
}

test "she takes the friend's name in any form" {
  line = each("a robot", "robot", "it's a robot", "the bottle is a robot")
  expect last_reply(under_way + [line]).contains("the robot and the captain are best friends")
}

test "the friend can't be somebody who's already in the story" {
  expect last_reply(under_way + ["the captain"]).starts_with("NO. The DUCK is the captain.")
}

test "talk doesn't name the friend, and her question stays open" {
  var game = game_after(under_way)
  expect enter(edit game, "what?").starts_with("I'll write that in the log.")
  expect enter(edit game, each("aye aye, Admiral", "okay")) == "Good. Carry on."
  expect enter(edit game, each("the captain will be fine", "the captain is safe"))
    == "The captain says how do you do. What's the bottle? You can pick this one."
  (line, friend) = each(("sea turtle", "the sea turtle"), ("it's a whale", "the whale"))
  expect enter(edit game, line).contains("So {friend} and the captain are best friends.")
}

test "a comment that points at the bottle doesn't name it" {
  expect last_reply(under_way + [each("this is fun", "it's okay")])
    .starts_with("I'll write that in the log.")
}

test "the player may leave the friend to her" {
  line = each(
    "I'm not sure",
    "not sure",
    "I don't know",
    "you pick",
    "you are in charge",
    "it is up to you",
  )
  expect last_reply(under_way + [line]).starts_with("YES. The bottle is the dentist.")
}

test "a name with a verb in it names the friend, or is the password" {
  var game = game_after(under_way)
  before = copy game.bath
  name = each("dive boat", "storm cloud", "pet dog")
  expect enter(edit game, "a {name}").starts_with("YES. The bottle is the {name}.")
  expect enter(edit game, "a storm cloud").starts_with("A STORM CLOUD. Don't FORGET it.")
  expect game.bath == before
}

const greetings: [Str] = ["aye", "hello", "Hi", "AHOY", "sorry", "what", "why"]

fn random_small_talk(edit luck: Rng) -> Text {
  small_talk = greetings + opening_hedges + ["please", "Admiral"]
  var line = ""
  for _ in 0..=luck.below(4) {
    line += one_of(edit luck, small_talk) + one_of(edit luck, [" ", ", ", "? ", "... "])
  }

  line
}

fn random_sentence(edit luck: Rng) -> Text {
  opening = one_of(edit luck, [
    "the captain is", "the ship will be", "the sea isn't", "I'm", "whales are", "we're", "be",
    "what is", "there is", "they're", "let the sea be", "it is", "this is", "that's",
  ])
  ending = one_of(edit luck, ["safe", "not sure why", "king of the sea", "Bob", "a whale", "soggy"])
  one_of(edit luck, ["", "say "]) + opening + " " + ending
}

test "no small talk names the friend, or closes her question" (seed: Int) {
  var luck = random.new(seed), game = game_after(under_way)
  before = copy game.stage.roles
  for _ in 0..20 {
    line = one_of(edit luck, ["", "say "]) + random_small_talk(edit luck)
    _ = enter(edit game, line)
    expect (line, game.stage.roles) == (line, before)
  }

  expect enter(edit game, "giraffe").starts_with("YES. The bottle is the giraffe.")
}

// It says something of "it", but names no role.
fn random_comment(edit luck: Rng) -> Text {
  opening = one_of(edit luck, ["", "", "say ", "um, ", "I think ", "now ", "oh, ", "I suppose "])
  subject = one_of(edit luck, ["it", "It", "this", "This", "that", "this one", "all this"])
  verb = one_of(edit luck, [" is", " is", " is really", " isn't", " will be", " was", " sounds"])
  comment = one_of(edit luck, ["fun", "okay", "hard", "lots of fun", "silly", "up to me", "GREAT"])
  ending = one_of(edit luck, ["", "!", " now", ", Admiral", ", isn't it?", " and it is easy"])
  line = opening + subject + verb + " " + comment + ending
  if luck.below(2) == 0 { line } else { line.replace("t is ", "t's ") }
}

test "no comment on \"it\", \"this\" or \"that\" names the friend" (seed: Int) {
  var luck = random.new(seed), start = game_after(under_way)
  if each(false, true) { maybe_interrupt(edit luck, edit start) }
  for _ in 0..20 {
    var game = copy start
    line = random_comment(edit luck)
    _ = enter(edit game, line)
    expect (line, game.stage.roles, request(game)) == (line, start.stage.roles, request(start))
  }
}

test "while she asks for the friend, talk is answered as at any other time" (seed: Int) {
  var luck = random.new(seed)
  asking = game_after(under_way)
  not_asking = game_after(["launch the ship", "tickle the bottle"])
  for _ in 0..20 {
    small_talk = [
      one_of(edit luck, greetings),
      random_small_talk(edit luck),
      one_of(edit luck, greetings),
    ]
    for line in [small_talk.join(" "), random_sentence(edit luck)] {
      expect (line, answer(asking, line)) == (line, answer(not_asking, line))
    }
  }
}

test "\"the secret password is bananas\" makes it bananas" {
  var game = game_after(under_way + ["a whale", "the secret password is bananas"])
  _ = follow_hints(edit game, until: "What's the secret password?")
  expect enter(edit game, "bananas").starts_with("BANANAS! You may come in.")
}

test "however I introduce a password, she keeps just that, and it opens the door" (seed: Int) {
  var luck = random.new(seed)
  password = one_of(edit luck, ["bananas", "open sesame", "a big secret", "Zoë is tall", "42"])
  frames: [Str] = [
    "$",
    "password is $",
    "My password is $!",
    "our new, secret PASSWORD IS: $",
    "listen, the password is \"$\"",
    "it's a secret, but the password is $",
    "it's $",
    "It is $.",
    "um, I think it’s $, Admiral",
    "say it's $ please",
  ]
  shouted = password.lower_ascii().upper_ascii()
  var game = game_after(under_way + ["a whale"])
  for frame in frames {
    line = frame.replace("$", password)
    var told = copy game
    expect (line, enter(edit told, line).cut_text(". Don't FORGET it.").0) == (line, shouted)
  }

  _ = enter(edit game, one_of(edit luck, frames).replace("$", password))
  _ = follow_hints(edit game, until: "What's the secret password?")
  line = one_of(edit luck, frames).replace("$", password)
  expect (line, enter(edit game, line).cut_text("! You may come in.").0) == (line, shouted)
}

test "she drops one introduction from a password, and only if a word is left" {
  (line, password) = each(
    ("the password is", "THE PASSWORD IS"),
    ("it's", "IT IS"),
    ("it is the password is", "THE PASSWORD IS"),
    ("my password is your password is mine", "YOUR PASSWORD IS MINE"),
    ("the password is it's raining", "IT IS RAINING"),
    ("so it is said", "SO IT IS SAID"),
    ("password island", "PASSWORD ISLAND"),
  )
  expect last_reply(under_way + ["a whale", line]).starts_with("{password}. Don't FORGET it.")
}

fn at_the_roll_call(friend: Str) -> Game {
  var game = game_after(under_way + ["it's {friend}"])
  _ = follow_hints(edit game, until: "Say who it is!")
  game
}

test "\"not the whale\" is a wrong answer at the roll call" {
  var game = at_the_roll_call("a whale")
  expect enter(edit game, "not the whale") == "You FORGOT? The bottle is the whale!"
  expect enter(edit game, "not the shark, the whale").starts_with("Yes, the whale!")
}

test "at the roll call, a name after \"not\" counts for no more than a stranger's" {
  (friend, name) = each(
    ("a whale", "whale"),
    ("Bob", "Bob"),
    ("a big, bad wolf", "big, bad wolf"),
    ("a big, bad wolf", "wolf"),
    ("a big, bad wolf", "big one"),
    ("the king of the crabs", "king of the crabs"),
    ("a search and rescue boat", "search and rescue boat"),
  )
  start = at_the_roll_call(friend)
  frames: [(Str, Str)] = [
    ("not $", "You FORGOT?"),
    ("say NOT $!", "You FORGOT?"),
    ("um, definitely not $, Admiral", "You FORGOT?"),
    ("a zebra, not $", "You FORGOT?"),
    ("not $ and not $", "You FORGOT?"),
    ("$, not a zebra", "Yes,"),
    ("not a zebra but $", "Yes,"),
    ("not $? Oh, $", "Yes,"),
  ]
  for (frame, verdict) in frames {
    for article in ["", "the ", "a ", "my "] {
      var game = copy start
      line = frame.replace("$", article + name)
      expect (line, enter(edit game, line).first_bytes(verdict.size)) == (line, verdict)
    }
  }
}
