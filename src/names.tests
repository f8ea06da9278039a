import ./roles { Role }

fn meant(line: Str) -> Thing {
  var stage = Stage()
  stage.cast(:sponge, Role("ship"), :nells_idea)
  stage.cast(:sponge, Role("whale"), :nells_idea)
  stage.cast(:cup, Role("baby whale"), :nells_idea)
  stage.cast(:comb, Role("duck king"), :nells_idea)
  stage.cast(:soap, Role("king of the crabs"), :nells_idea)
  find(stage, :bottle, words.split(line))
}

test "a thing answers to its real name and to its role" {
  expect meant("sponge") == :sponge
  expect meant("the poor whale") == :sponge
  expect meant("baby whale") == :cup
  expect meant("baby") == :cup
  expect meant("duck") == :duck
  expect meant("duck king") == :comb
  expect meant("it") == :bottle
}

test "names that don't settle it" {
  expect meant("king") fails Muddle.ambiguous(:comb, :soap)
  expect meant("ship") fails Muddle.outdated(:sponge)
  expect meant("the piano") fails Muddle.unknown_name
}
