import ./playing { enter, follow_hints, game_after, last_reply, under_way }

test "doing what Nell asks brings the next scene" {
  expect last_reply(["launch the ship"]).ends_with("Put the captain on the ship, quick.")
  expect last_reply(under_way).ends_with("What's the bottle? You can pick this one.")
}

test "she doesn't ask for what can't be done" {
  expect last_reply(["pretend the bottle is the ship", "launch the ship"])
    .contains("invisible rope")
}

test "there's no story while she sulks" {
  var game = game_after(["bedtime", "bedtime", "bedtime"])
  expect not enter(edit game, "launch the ship").contains("captain")
  expect enter(edit game, "sorry").contains("Put the captain on the ship")
}

test "she checks that the player remembers" {
  var game = game_after([])
  _ = follow_hints(edit game, until: "Say who it is!")
  expect enter(edit game, "the captain").starts_with("You FORGOT? The bottle is the penguin!")
  expect enter(edit game, each("penguin", "it's the penguin", "you are a penguin"))
    .starts_with("Yes, the penguin!")
  _ = follow_hints(edit game, until: "What's the secret password?")
  expect enter(edit game, "onions").contains("It's KING SHRIMP")
  expect enter(edit game, "is it king shrimp?").contains("You may come in.")
}

test "at the end she retells what happened, and no more" {
  reply = last_reply(["launch the ship", "quit"])
  expect reply.contains("First the ship went to sea.") and not reply.contains("medal")
}

test "the whole story can be played" {
  var game = game_after([], seed: each(0..30))
  expect follow_hints(edit game, until: "The end.").contains("got a medal")
}
