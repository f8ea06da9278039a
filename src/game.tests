import ./playing { last_reply }

test "when the sponge sinks, the ship is wrecked" {
  reply = last_reply(["sink the ship"])
  expect reply.contains("The sponge fills right up and sinks.\nSHIPWRECK! The ship hit a rock")
}

test "both worlds are kept" {
  expect last_reply(["sink the ship", "look"])
    .contains("The sponge is on the bottom, full of water.")
  expect last_reply(["sink the ship", "story"])
    .contains("The ship (the sponge) is down in the Deep, and leaking.")
}

test "without the beard, the player is a shrimp" {
  expect last_reply(["take off the beard"]).contains("You're a shrimp now.")
  expect last_reply(["take off the beard", "put it on"]).contains("You're the Sea King again!")
}
