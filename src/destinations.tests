import ./moves { move }
import ./playing { game_after }
import ./things { Thing }

test "an afterthought doesn't change where a thing goes" {
  more = each("next to the ship", "with the captain", "before you push the ship")
  expect move("put the soap in the sea {more}") == :act(:put(:soap, :water))
}

test "a thing isn't put somewhere other than where I said" {
  line = each("put the duck next to the ship", "put the duck near the edge", "put the duck away")
  expect move(line) is :muddled(_)
  expect move("put the soap on the captain's head") == :act(:put(:soap, :on(:duck)))
  expect move("put the soap in the sea push the ship") == :act(:put(:soap, :water))
  expect game_after(["the bottle is a sea turtle"]).understand("empty the cup into the sea").move
    == :act(:handle(:cup, :flip))
}

test "a thing goes to the place that's named, or else stays where it is" {
  game = game_after(["launch the ship"])
  command = each("put the soap", "move it", "drop the captain", "throw the comb")
  (place, spot) = each<(Str, Spot)>(
    ("the ship", :on(:sponge)),
    ("the cup", :on(:cup)),
    ("the harbor", :edge),
    ("the floor", :floor),
  )
  expect game.understand("{command} on {place}").move is :act(:put(_, found)) and found == spot
  for way in ["next to", "close to", "near", "beside", "by", "behind", "at"] {
    line = "{command} {way} {place}"
    expect (line, game.understand(line).move) is (_, :muddled(_))
  }
}

test "a part of a thing is on that thing, and not on me or the tub" {
  (owner, thing) = each(("the captain", Thing.duck), ("the ship", Thing.sponge))
  part = each("head", "chin", "face", "side", "edge")
  place = each("{owner}'s {part}", "the {part} of {owner}")
  expect move("put the beard on {place}") == :act(:put(:foam, :on(thing)))
}

test "a thing that's taken out to somewhere goes there" {
  expect move("take the ship out to sea") == :act(:put(:sponge, :water))
  expect move("lift the captain out of the sea onto the ship") == :act(:put(:duck, :on(:sponge)))
  expect move("take the ship out") == :act(:put(:sponge, :edge))
}

const lifting_verbs: [Str] = ["take", "lift", "get", "pull", "fetch", "rescue"]

const sources: [Str] = [
  "out",
  "back out",
  "off",
  "out of the sea",
  "off the cup",
  "from the floor",
  "away from the ship",
  "out from inside the cup",
  "from on top of the ship",
  "from the eels in the sea",
]

test "wherever a thing is taken from, it goes where `put` would send it" {
  game = game_after(["launch the ship"])
  place = each(
    "to sea",
    "into the deep water",
    "onto the ship",
    "on to the floor",
    "over to the cup",
    "onto my head",
    "aboard",
    "home",
    "to the moon",
    "into the sea next to the ship",
  )
  expected = game.understand("put the captain {place}")
  for verb in lifting_verbs {
    for source in sources {
      line = "{verb} the captain {source} {place}"
      expect (line, game.understand(line)) == (line, expected)
    }

    for ending in ["", " from the cup", " out of the sea"] {
      line = "{verb} the captain {place}{ending}"
      expect (line, game.understand(line)) == (line, expected)
    }
  }
}

test "\"in\" and \"on\" say where to as well, even after a comma" {
  (place, spot) = each<(Str, Spot)>(
    ("in the sea", :water),
    ("on the ship", :on(:sponge)),
    ("on board", :on(:sponge)),
  )
  source = each("out", "off the cup back", "out of the cup,")
  expect move("take the captain {source} {place}") == :act(:put(:duck, spot))
}

test "what follows the place doesn't change it" {
  (place, spot) = each<(Str, Spot)>(("to sea", :water), ("onto the ship", :on(:sponge)))
  more = each("to dry", "to meet the cup", "in a hurry", "in the tub", "with the comb aboard")
  expect move("take the captain out {place} {more}") == :act(:put(:duck, spot))
}

test "if I don't say where to, it goes on the edge" {
  expect move("save the captain from falling into the sea") == :act(:put(:duck, :edge))
  game = game_after(["launch the ship"])
  more = each(
    "",
    "to dry",
    "in time",
    "next to the ship",
    "before he falls in the sea",
    "with the comb aboard",
    "to see the ship",
  )
  for verb in lifting_verbs {
    for source in sources {
      line = "{verb} the captain {source} {more}"
      expect (line, game.understand(line).move) is (_, :act(:put(:duck, :edge)))
    }
  }
}
