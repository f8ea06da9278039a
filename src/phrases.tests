import ./playing { enter, game_after, last_reply }

const after_a_slip: [Str] = ["put the ship in the sea", "it's just a sponge"]

test "owning up doesn't lift the ship out" {
  var game = game_after(after_a_slip, 3)
  expect enter(edit game, "sorry, I get it now") == "That's all right. You're only learning."
  expect game.bath.place(:sponge) == :afloat
}

test "nor does a taunt, and making him wave makes no wave" {
  var game = game_after(after_a_slip, 3)
  before = copy game.bath
  for line in ["oh, I get it", "take that!", "make him wave"] {
    expect enter(edit game, line).starts_with("I'll write that in the log.")
    expect game.bath == before
  }

  expect last_reply(after_a_slip + ["take the ship"]).starts_with("The sponge sits dripping")
}
