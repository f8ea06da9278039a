import ./playing { game_after }

fn move(line: Str) -> Move { game_after(["launch the ship"]).understand(line) }

test "commands may be worded as people talk" {
  expect move("Put the ship in the sea, Sea King.") == :act(:put(:sponge, :water))
  expect move("put the captain on board") == :act(:put(:duck, :on(:sponge)))
  expect move("sail home") == :act(:put(:sponge, :edge))
  line = each("set sail", "I push the boat", "aye aye, let's sail the ship to the party")
  expect move(line) == :act(:handle(:sponge, :push))
}

test "a command that can't be done isn't mistaken for another, or for speech" {
  expect move("lick the sponge") == :muddled(:unknown_verb)
  expect move("put the soap on Nell's head") == :muddled(:unknown_name)
}

test "speech isn't mistaken for a command" {
  expect move(each("say sink the ship", "\"splash!\"", "wait, the cup is a whale")) is :speak(_, _)
  expect move("pretend the ship can fly") is :speak(Speech { form: :supposition, .. }, _)
}
