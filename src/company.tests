test "every tale can be cast, whatever the player has done with the things" {
  tale = each(tales.adventures + [tales.opening, tales.homecoming])
  var stage = Stage(), company = Company()
  if each(true, false) {
    for thing in Thing.all {
      stage.cast(thing, Role("banana {Int(thing)}"), :players_idea)
    }
  }

  needed = Character.all.filter(
    character => character.is_regular
      or tale.any(scene => character == scene.lead or character == scene.other)
  )
  for character in needed { company.fill(edit stage, character, tale) }
  for character in needed {
    expect company.actor(character) is some(thing) and stage.roles.has(thing)
  }
}

test "the player's own monster gets to be the kraken" {
  var stage = Stage(), company = Company()
  stage.cast(:comb, Role("shark"), :players_idea)
  company.fill(edit stage, :kraken, [])
  expect company.actor(:kraken) == :comb and stage.roles.get(:comb) == Role("shark")
}

test "a best friend who is a dragon stays one" {
  var stage = Stage(), company = Company()
  stage.cast(:bottle, Role("dragon"), :players_idea)
  company.fill(edit stage, :friend, [])
  company.fill(edit stage, :dragon, [])
  expect stage.player_of("dragon") == :bottle and stage.player_of("other dragon") == :washcloth
}

test "a character follows its role to another thing" {
  var stage = Stage(), company = Company()
  company.fill(edit stage, :ship, [])
  stage.cast(:cup, Role("ship"), :players_idea)
  company.follow_roles(stage)
  expect company.actor(:ship) == :cup
}
