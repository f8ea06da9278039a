import ./playing { game_after, under_way }

fn mishaps_after(lines: [Str]) -> Text {
  game = game_after(lines)
  game.stage.reasons.mishaps.map(mishap => "{mishap.thing} {mishap.kind.words}").join(", ")
}

test "there are six kinds of mishap" {
  expect mishaps_after(["sink the ship"]) == "sponge sank"
  expect mishaps_after(["pour water on the ship"]) == "sponge got soaked"
  expect mishaps_after(["launch the ship", "flip the captain"]) == "duck tipped over"
  expect mishaps_after(["put the ship on the floor"]) == "sponge got lost"
  expect mishaps_after(under_way + ["flip the ship"]) == "duck fell off"
  expect mishaps_after(["put the beard in the sea"]) == "foam fell off"
  expect mishaps_after(["squeeze the beard"]) == "foam melted"
}

test "soap that comes off the ship has sunk, and then melts as it wears thin" {
  lines: List<Str> = ["the soap is Bob", "put Bob on the ship", "flip the ship"]
  expect mishaps_after(lines) == "soap sank"
  expect mishaps_after(lines + List.filled<Str>(9, "wait")) == "soap sank, soap melted"
}

test "nothing else is a mishap" {
  expect mishaps_after(["launch the ship", "dunk the captain", "take off the beard"]) == ""
}

test "a mishap counts if the thing had a role then, until that role changes" {
  expect mishaps_after(["drop the soap", "the soap is Bob"]) == ""
  expect mishaps_after(["the comb is a dragon", "drop the dragon"]) == ""
  expect mishaps_after(["sink the ship", "pretend the cup is the ship"]) == ""
  expect mishaps_after(["sink the ship", "pretend it is a whale", "pretend it is a ship"]) == ""
  expect mishaps_after(["sink the ship", "pretend the sponge is the ship"]) == "sponge sank"
}

test "a mishap that comes again is the last" {
  expect mishaps_after(["sink the ship", "squeeze the beard", "fix the ship", "sink the ship"])
    == "foam melted, sponge sank"
}
