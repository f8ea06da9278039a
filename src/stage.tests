test "a new role replaces the old one" {
  var stage = Stage()
  stage.cast(:sponge, Role("ship"), :nells_idea)
  stage.cast(:sponge, Role("island"), :players_idea)
  expect stage.roles == Map.of_pairs([(Thing.sponge, Role("island"))])
  expect stage.former_player_of("ship") == :sponge
}

test "a role that passes to another thing is announced for both" {
  var stage = Stage()
  ship = Role("ship")
  stage.cast(:sponge, ship, :nells_idea)
  _ = stage.take_beats()
  stage.cast(:cup, ship, :players_idea)
  expect stage.take_beats() == [
    :casting(Casting { thing: :sponge, was: ship, now: none, origin: :players_idea }),
    :casting(Casting { thing: :cup, was: none, now: ship, origin: :players_idea }),
  ]
}
