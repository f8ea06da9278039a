import ./playing { game_after }

fn move(line: Str) -> Move { game_after(["launch the ship"]).understand(line) }

test "commands may be worded as people talk" {
  expect move("Put the ship in the sea, Sea King.") == :act(:put(:sponge, :water))
  expect move("put the captain on board") == :act(:put(:duck, :on(:sponge)))
  expect move("sail home") == :act(:put(:sponge, :edge))
  line = each("set sail", "I push the boat", "aye aye, let's sail the ship to the party")
  expect move(line) == :act(:handle(:sponge, :push))
}

test "a command that can't be done isn't mistaken for another, or for speech" {
  expect move("lick the sponge") == :muddled(:unknown_verb)
  expect move("put the soap on Nell's head") == :muddled(:unknown_name)
}

test "speech isn't mistaken for a command" {
  expect move(each("say sink the ship", "\"splash!\"", "wait, the cup is a whale")) is :speak(_, _)
  expect move("pretend the ship can fly") is :speak(Speech { form: :supposition, .. }, _)
}

test "one extra word doesn't ruin a command" {
  line = each(
    "put the ship in the sea sneakily",
    "put the ship in the sea now",
    "carefully put the sponge in the water",
  )
  expect move(line) == :act(:put(:sponge, :water))
}

test "a verb or a name may end in -ly" {
  game = game_after(["the comb is Sally"])
  expect game.understand("slowly fly Sally") == :act(:handle(:comb, :fly))
  expect game.understand("quietly rescue Sally") == :act(:put(:comb, :edge))
}
