fn form(line: Str) -> Form {
  var stage = Stage()
  stage.cast(:sponge, Role("ship"), :nells_idea)
  stage.cast(:duck, Role("captain"), :nells_idea)
  read(Context { stage, last_named: :cup, has_beard: true }, line).form
}

test "statements of who is who" {
  expect form("The comb is a sea dragon!") == :statement(:comb, Role("sea dragon"))
  expect form("it's a whale") == :statement(:cup, Role("whale"))
  expect form("pretend it is cheese") == :proposal(:cup, Role("cheese"))
  expect form("soap is cheese") == :statement(:soap, Role("cheese"))
  expect form("the ship is the sponge") == :statement(:sponge, Role("ship"))
  expect form("the captain is the ship") == :statement(:duck, Role("ship"))
  expect form("the sponge isn't a ship") == :denial(:sponge, Role("ship"))
  expect form("the comb is Doctor Teeth") is :statement(:comb, Role { title: "Doctor Teeth", .. })
}

test "there are many ways to propose a role" {
  line = each(
    "pretend the duck is a shark",
    "let's pretend that the captain is a shark",
    "now the duck's a shark",
    "the duck is a shark now",
    "make the duck a shark",
    "make the captain turn into a shark",
    "cast duck as shark",
    "the duck can be the shark",
    "declare the duck a shark",
  )
  expect form(line) == :proposal(:duck, Role("shark"))
}

test "people, questions and decrees" {
  expect form("I'm the sea king") == :identity(:player, Role("sea king"), true)
  expect form("you are not an admiral") == :identity(:nell, Role("admiral"), false)
  expect form("who is the duck?") == :question(:duck)
  expect form("I command the ship to rise") == :decree(:sponge)
}

test "talk inside the story casts nothing" {
  expect form("say the captain is a hero") == :remark(:duck)
  expect form("the ship is sinking") == :remark(:sponge)
  expect form("the soap is slippery") == :remark(:soap)
  expect form("the captain is on the ship") == :remark(none)
  expect form("I am sorry") == :remark(none)
}
