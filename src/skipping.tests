// What `skip` drops, when she refuses, and what it leaves as it was.
import random
import ./game { Game, expect_to_be_taken, insides, order, request }
import ./playing {
  enter, follow_hints, game_after, hint, last_reply, random_line, tricky_game, under_way,
}

const dropped = "All right. That bit was boring anyway."

test "a skip drops one request, and she goes on to the next" {
  expect last_reply([each("skip", "skip it")])
    == "{dropped}\nThe duck is the captain. Oh no. The ship went without the captain! Put the captain on the ship, quick."
}

test "a skipped bit isn't retold, even if it's done afterward" {
  expect last_reply(["skip", "launch the ship", "quit"]).contains("But we hadn't even STARTED.")
}

test "she doesn't answer a skipped question" {
  var game = game_after(under_way)
  before = copy game.stage.roles
  expect enter(edit game, "skip").starts_with("{dropped}\nNow we need a secret password")
  expect game.stage.roles == before
  expect enter(edit game, "skip").starts_with("{dropped}\nThe soap is the treasure.")
}

test "a friend that was skipped is cast when a scene needs one, by the player if not by her" {
  (line, friend) = each(("ahoy", "dentist"), ("the bottle is a giraffe", "giraffe"))
  var game = game_after(under_way + ["skip", "bananas", line])
  _ = follow_hints(edit game, until: "Say who it is!")
  expect enter(edit game, friend).starts_with("Yes, the {friend}!")
}

test "the plug can't be skipped, and nor can the wait after it" {
  var game = game_after([])
  _ = follow_hints(edit game, until: "Pull the plug")
  expect enter(edit game, "skip") == "We can't skip THAT."
  expect enter(edit game, "pull the plug").contains("Now we wait, and be brave.")
  expect enter(edit game, "skip") == "We can't skip THAT."
}

test "a scene that's waiting for the player to do something can't be skipped" {
  blamed: [Str] = ["a whale", "pour water on the ship", "because of the captain", "bananas"]
  no_spares: [Str] = ["the soap is Al", "the comb is Bo", "the cup is Cy", "the washcloth is Di"]
  var game = game_after(under_way + blamed + no_spares + ["because of the rain"])
  expect enter(edit game, "skip") == "We can't skip THAT."
  expect enter(edit game, "wait").contains("Now it's the treasure.")
}

test "nor can a request that has been met, while the next scene waits" {
  asked: [Str] = ["a whale", "bananas", "the comb is Bo", "the cup is Cy", "drop the washcloth"]
  blamed: [Str] = ["pour water on the ship", "because of the captain"]
  met: [Str] = ["pretend the washcloth is the treasure", "the soap is Al"]
  var game = game_after(under_way + asked + blamed + met)
  expect enter(edit game, "because of the rain") == "YES. The ship got soaked because of the rain."
  expect enter(edit game, "skip") == "We can't skip THAT."
  expect enter(edit game, "wait").contains("The pirates cried and cried.")
}

fn at_the_door_with_no_password() -> Game {
  var game = game_after(under_way + ["a whale", "skip"])
  _ = follow_hints(edit game, until: "What's the secret password?")
  game
}

test "if the password was skipped, it's made up at the door" {
  var game = at_the_door_with_no_password()
  (line, password) = each(
    ("onions", "ONIONS"),
    ("um, maybe onions, please", "ONIONS"),
    ("say the password is onions", "ONIONS"),
    (hint(game), "KING SHRIMP"),
  )
  expect enter(edit game, line).starts_with("{password}! You may come in.")
}

test "at the door with no password, a slip is still a slip, and a skip is still a skip" {
  var game = at_the_door_with_no_password()
  expect enter(edit game, "a sponge").starts_with("NO. We don't say sponge.")
  expect enter(edit game, "skip").starts_with("{dropped}\nEverybody hide.")
}

test "a password that's \"skip\" has to be said" {
  var game = game_after(under_way + ["a whale", "say skip"])
  _ = follow_hints(edit game, until: "What's the secret password?")
  (line, reply) = each((hint(game), "SKIP! You may come in."), ("skip", "All right."))
  expect enter(edit game, line).starts_with(reply)
}

fn is_dropped(reply: Str) -> Bool { reply.starts_with(dropped) }

test "at any point in the bath, a skip moves nothing, and a refused one changes nothing" (
  seed: Int,
) {
  var luck = random.new(seed), game = tricky_game(edit luck)
  for _ in 0..40 {
    before = copy game
    was = insides(before)
    reply = enter(edit game, "skip")
    expect game.bath == before.bath and insides(game).temper == was.temper
    match hint(before) {
      _ if was.temper.is_sulking() => expect reply == "There's no more story until you say sorry."
      _ if was.troubles.hold_up_the_tale() => expect reply == "Not NOW. This is an EMERGENCY."
      "pull the plug" | "wait" => expect reply == "We can't skip THAT."
      else => expect is_dropped(reply)
    }

    if not is_dropped(reply) {
      expect insides(game) == was and game.stage.roles == before.stage.roles
    }

    _ = enter(edit game, random_line(edit luck, game))
  }
}

test "whatever was skipped, Nell's requests can be met and lead to the end" (seed: Int) {
  var luck = random.new(seed), game = game_after([], seed)
  for _ in 0..luck.below(80) {
    _ = enter(edit game, if luck.below(4) == 0 { "skip" } else { random_line(edit luck, game) })
  }

  for _ in 0..150 {
    expect_to_be_taken(edit game, hint(game))
    if game.is_over { break }
  }

  expect game.is_over and request(game) is none
}

test "a player who skips some of her orders, and types the rest back, gets to the end" (seed: Int) {
  var luck = random.new(seed), game = tricky_game(edit luck)
  for _ in 0..150 {
    if luck.below(3) == 0 { _ = enter(edit game, "skip") }
    expect_to_be_taken(edit game, order(game) else hint(game))
    if game.is_over { break }
  }

  expect game.is_over and request(game) is none
}

// For each bit that she may retell, some words of her request, and some of the retelling.
const retold_bits: [(Str, Str)] = [
  ("in the sea, S", "went to sea"),
  ("You can pick", "made friends"),
  ("Make a storm", "with a storm"),
  ("on the ship!", "were rich"),
  ("Pour water on", "melted on the inside"),
  ("Faster than a lobster", "escaped from the lobsters"),
  ("That's the signal", "had a birthday"),
  ("home, S", "we came home"),
  ("call out who", "got a medal"),
]

test "she retells just the bits that weren't skipped" (seed: Int) {
  var luck = random.new(seed), game = game_after([], seed), skipped = "", reply = ""
  for _ in 0..200 {
    asked = request(game) else ""
    reply = enter(edit game, if luck.below(3) == 0 { "skip" } else { hint(game) })
    if is_dropped(reply) { skipped += asked }
    if game.is_over { break }
  }

  expect game.is_over
  for (asking, memory) in retold_bits {
    expect (memory, reply.contains(memory)) == (memory, not skipped.contains(asking))
  }
}
