import ./playing { enter, game_after, last_reply }

test "a wreck interrupts the tale, which goes on after the rescue" {
  wreck: List<Str> = ["launch the ship", "sink the ship"]
  expect last_reply(wreck).ends_with("We can't go anywhere until you fix the ship!")
  expect last_reply(wreck + ["hint"]) == "(Try: fix the sponge)"
  expect last_reply(wreck + ["squeeze it"])
    .ends_with("You saved the ship! Put the captain on the ship, quick.")
  expect last_reply(wreck + ["fix it", "quit"]).contains("the ship got wrecked and you saved it")
}

test "a wreck that's left alone becomes a submarine" {
  reply = last_reply(["sink the ship", "wait", "wait", "wait", "wait"])
  expect reply.contains("The sponge has finished being the ship. Now it's the submarine.")
  expect reply.ends_with("Put the captain on the submarine, quick.")
}

test "a captain who's left in the sea becomes a mermaid, who needs no rescue" {
  game = game_after(["launch the ship", "drop the captain", "wait", "wait", "wait", "wait"])
  expect game.stage.roles.get(:duck) == Role("mermaid")
}

test "recasting ends a trouble, but isn't a rescue" {
  reply = last_reply(["sink the ship", "pretend the ship is a submarine"])
  expect not reply.contains("saved") and reply.contains("Put the captain on the submarine")
}

test "she doesn't ask for a ship of soap to be fixed" {
  sunk: List<Str> = ["drop the soap", "the soap is a canoe"]
  expect last_reply(sunk).ends_with("The canoe is too heavy for sailing. Rescue it!")
  expect last_reply(sunk + ["rescue it"]).contains("The canoe can be a museum for a bit.")
}

test "after a plea, \"it\" is whoever needs rescuing" {
  reply = last_reply(["launch the ship", "put the captain aboard", "flip the ship", "rescue it"])
  expect reply.contains("The captain is safe in the harbor")
}

test "she gives up on a rescue after something is done, and never after mere words" {
  var game = game_after(["the cup is a crab", "pretend it is an eel", "sink the ship"])
  before = copy game.stage.roles
  for _ in 0..8 { _ = enter(edit game, "the ship will be fine") }
  for line in ["push the crab", "bedtime", "sorry"] { _ = enter(edit game, line) }
  expect game.stage.roles == before
  expect enter(edit game, "wait").contains("Now it's the submarine.")
}
