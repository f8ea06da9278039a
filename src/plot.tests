import ./game { Game }
import ./playing { enter, follow_hints, game_after, hint, last_reply, one_of, under_way }

test "doing what Nell asks brings the next scene" {
  expect last_reply(["launch the ship"]).ends_with("Put the captain on the ship, quick.")
  expect last_reply(under_way).ends_with("What's the bottle? You can pick this one.")
}

test "she doesn't ask for what can't be done" {
  expect last_reply(["pretend the bottle is the ship", "launch the ship"])
    .contains("invisible rope")
}

test "there's no story while she sulks" {
  var game = game_after(["bedtime", "bedtime", "bedtime"])
  expect not enter(edit game, "launch the ship").contains("captain")
  expect enter(edit game, "sorry").contains("Put the captain on the ship")
}

test "she checks that the player remembers" {
  var game = game_after([])
  _ = follow_hints(edit game, until: "Say who it is!")
  expect enter(edit game, "the captain").starts_with("You FORGOT? The bottle is the penguin!")
  expect enter(edit game, each("penguin", "it's the penguin", "you are a penguin"))
    .starts_with("Yes, the penguin!")
  _ = follow_hints(edit game, until: "What's the secret password?")
  expect enter(edit game, "onions").contains("It's KING SHRIMP")
  expect enter(edit game, "is it king shrimp?").contains("You may come in.")
}

test "at the end she retells what happened, and no more" {
  reply = last_reply(["launch the ship", "quit"])
  expect reply.contains("First the ship went to sea.") and not reply.contains("medal")
}

test "the whole story can be played" {
  var game = game_after([], seed: each(0..30))
  expect follow_hints(edit game, until: "The end.").contains("got a medal")
}

test "while she's asking about a thing, it stays \"it\" after an objection" {
  expect last_reply(under_way + ["perhaps a sponge", "I think it's a crab, Admiral"])
    .starts_with("YES. The bottle is the crab.")
  var game = game_after([])
  _ = follow_hints(edit game, until: "Say who it is!")
  _ = enter(edit game, "a sponge")
  expect enter(edit game, "it's the penguin").starts_with("Yes, the penguin!")
}

const dropped = "All right. That bit was boring anyway."

test "a skip drops one request, and she goes on to the next" {
  expect last_reply([each("skip", "skip it")])
    == "{dropped}\nThe duck is the captain. Oh no. The ship went without the captain! Put the captain on the ship, quick."
}

test "a skipped bit isn't retold, even if it's done afterward" {
  expect last_reply(["skip", "launch the ship", "quit"]).contains("But we hadn't even STARTED.")
}

test "she doesn't answer a skipped question" {
  var game = game_after(under_way)
  before = copy game.stage.roles
  expect enter(edit game, "skip").starts_with("{dropped}\nNow we need a secret password")
  expect game.stage.roles == before
  expect enter(edit game, "skip").starts_with("{dropped}\nThe soap is the treasure.")
}

test "a friend that was skipped is cast when a scene needs one, by the player if not by her" {
  (line, friend) = each(("ahoy", "dentist"), ("the bottle is a giraffe", "giraffe"))
  var game = game_after(under_way + ["skip", "bananas", line])
  _ = follow_hints(edit game, until: "Say who it is!")
  expect enter(edit game, friend).starts_with("Yes, the {friend}!")
}

test "the plug can't be skipped, and nor can the wait after it" {
  var game = game_after([])
  _ = follow_hints(edit game, until: "Pull the plug")
  expect enter(edit game, "skip") == "We can't skip THAT."
  expect enter(edit game, "pull the plug").contains("Now we wait, and be brave.")
  expect enter(edit game, "skip") == "We can't skip THAT."
}

test "a scene that's waiting for the player to do something can't be skipped" {
  blamed: [Str] = ["a whale", "pour water on the ship", "because of the captain", "bananas"]
  no_spares: [Str] = ["the soap is Al", "the comb is Bo", "the cup is Cy", "the washcloth is Di"]
  var game = game_after(under_way + blamed + no_spares + ["because of the rain"])
  expect enter(edit game, "skip") == "We can't skip THAT."
  expect enter(edit game, "wait").contains("Now it's the treasure.")
}

test "nor can a request that has been met, while the next scene waits" {
  asked: [Str] = ["a whale", "bananas", "the comb is Bo", "the cup is Cy", "drop the washcloth"]
  blamed: [Str] = ["pour water on the ship", "because of the captain"]
  met: [Str] = ["pretend the washcloth is the treasure", "the soap is Al"]
  var game = game_after(under_way + asked + blamed + met)
  expect enter(edit game, "because of the rain") == "YES. The ship got soaked because of the rain."
  expect enter(edit game, "skip") == "We can't skip THAT."
  expect enter(edit game, "wait").contains("The pirates cried and cried.")
}

fn at_the_door_with_no_password() -> Game {
  var game = game_after(under_way + ["a whale", "skip"])
  _ = follow_hints(edit game, until: "What's the secret password?")
  game
}

test "if the password was skipped, it's made up at the door" {
  var game = at_the_door_with_no_password()
  (line, password) = each(
    ("onions", "ONIONS"),
    ("um, maybe onions, please", "ONIONS"),
    ("say the password is onions", "ONIONS"),
    (hint(game), "KING SHRIMP"),
  )
  expect enter(edit game, line).starts_with("{password}! You may come in.")
}

test "at the door with no password, a slip is still a slip, and a skip is still a skip" {
  var game = at_the_door_with_no_password()
  expect enter(edit game, "a sponge").starts_with("NO. We don't say sponge.")
  expect enter(edit game, "skip").starts_with("{dropped}\nEverybody hide.")
}

test "a password that's \"skip\" has to be said" {
  var game = game_after(under_way + ["a whale", "say skip"])
  _ = follow_hints(edit game, until: "What's the secret password?")
  (line, reply) = each((hint(game), "SKIP! You may come in."), ("skip", "All right."))
  expect enter(edit game, line).starts_with(reply)
}

test "\"it\" is still the friend when she asks for a password" {
  expect last_reply(under_way + ["a whale", "no, make it a shark"])
    .starts_with("OK. The bottle isn't the whale any more, it's the shark.")
}

test "after she asks for the plug, \"it\" is no thing" {
  var game = game_after([])
  _ = follow_hints(edit game, until: "Pull the plug")
  line = each("pull it", "sail it home and then good old ship", "pull it. Goodbye ship")
  expect enter(edit game, line) == "(Say which thing, as in: squeeze the duck.)"
}
