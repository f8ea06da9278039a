import ./playing { enter, game_after, last_reply }

test "the player casts a spare thing, and may recast one by asking" {
  game = game_after(["the comb is a shark", "pretend the sponge is an island"])
  expect game.stage.roles.get(:comb) == Role("shark")
  expect game.stage.roles.get(:sponge) == Role("island")
}

test "some roles aren't to be had" {
  var game = game_after([])
  before = copy game.stage.roles
  _ = enter(
    edit game,
    each(
      "pretend the foam is a cloud",
      "pretend the comb is the royal beard",
      "the comb is the sea king",
      "the comb is a duck",
      "the comb is a comb",
    ),
  )
  expect game.stage.roles == before
}

test "she gets firmer, and then wants an apology" {
  slip = "it's only pretend"
  expect last_reply([slip, slip]).starts_with("Nell folds her arms.")
  expect last_reply([slip, slip, slip]).ends_with("until you say sorry.")
  expect last_reply([slip, slip, slip, "sorry", slip]) == "It is NOT pretend. It's HAPPENING."
}

test "a royal decree moves nothing" {
  expect last_reply(["sink the ship", "I command the ship to rise"])
    .starts_with("The sponge does nothing at all.")
}
