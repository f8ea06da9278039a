import ./playing { enter, follow_hints, game_after, last_reply }

test "a wreck interrupts the tale, which goes on after the rescue" {
  wreck: List<Str> = ["launch the ship", "sink the ship"]
  expect last_reply(wreck).ends_with(
    "We can't go anywhere until you fix the ship!\n(You can tell Nell why. Begin with: because)"
  )
  expect last_reply(wreck + ["hint"]) == "(Try: fix the sponge)"
  expect last_reply(wreck + ["squeeze it"])
    .ends_with("You saved the ship! Put the captain on the ship, quick.")
  expect last_reply(wreck + ["fix it", "quit"]).contains("the ship got wrecked and you saved it")
}

test "a wreck that's left alone becomes a submarine" {
  reply = last_reply(["sink the ship", "wait", "wait", "wait", "wait"])
  expect reply.contains("The sponge has finished being the ship. Now it's the submarine.")
  expect reply.ends_with("Put the captain on the submarine, quick.")
}

test "a captain who's left in the sea becomes a mermaid, who needs no rescue" {
  game = game_after(["launch the ship", "drop the captain", "wait", "wait", "wait", "wait"])
  expect game.stage.roles.get(:duck) == Role("mermaid")
}

test "recasting ends a trouble, but isn't a rescue" {
  reply = last_reply(["sink the ship", "pretend the ship is a submarine"])
  expect not reply.contains("saved") and reply.contains("Put the captain on the submarine")
}

test "she doesn't ask for a ship of soap to be fixed" {
  sunk: List<Str> = ["drop the soap", "the soap is a canoe"]
  expect last_reply(sunk).ends_with("The canoe is too heavy for sailing. Rescue it!")
  expect last_reply(sunk + ["rescue it"]).contains("The canoe can be a museum for a bit.")
}

test "after a plea, \"it\" is whoever needs rescuing" {
  reply = last_reply(["launch the ship", "put the captain aboard", "flip the ship", "rescue it"])
  expect reply.contains("The captain is safe in the harbor")
}

test "she gives up on a rescue after something is done, and never after mere words" {
  var game = game_after(["the cup is a crab", "pretend it is an eel", "sink the ship"])
  before = copy game.stage.roles
  for _ in 0..8 { _ = enter(edit game, "the ship will be fine") }
  for line in ["push the crab", "bedtime", "sorry"] { _ = enter(edit game, line) }
  expect game.stage.roles == before
  expect enter(edit game, "wait").contains("Now it's the submarine.")
}

const mended: [Str] = ["launch the ship", "sink the ship", "fix the ship"]
const blamed: List<Str> = mended + ["because the captain sneezed"]

test "the culprit is the first other thing that the reason names, but never the beard" {
  cast: [Str] = ["the cup is a pirate", "the comb is a pirate queen"]
  (reason, hint) = each(
    ("the ship hit the royal beard, the pirate and the captain", "tickle the cup"),
    ("of the captain's pirate", "tickle the duck"),
    ("the pirate queen sneezed", "tickle the comb"),
    ("the queen and some pirates pulled the royal beard", "put the duck on the sponge"),
  )
  expect last_reply(mended + cast + ["because {reason}", "hint"]) == "(Try: {hint})"
}

test "only tickling the culprit makes it say sorry, wherever it is" {
  expect last_reply(blamed).ends_with("sneezed. Tickle the captain until it says sorry!")
  first = each("tickle the ship", "fix the captain", "put the captain on the floor")
  expect not last_reply(blamed + [first]).contains("The captain says sorry.")
  tickling = blamed + [first, each("poke the duck", "Tickle the captain until it says sorry!")]
  expect last_reply(tickling).contains("The captain says sorry.")
  expect last_reply(tickling + ["quit"]).contains("and then the captain said sorry.")
  expect not last_reply(tickling + ["tickle the captain"]).contains("sorry")
}

test "if she's sulking, her thanks wait for the apology" {
  sulking = blamed + ["bedtime", "bedtime", "bedtime", "tickle the captain"]
  expect not last_reply(sulking).contains("says sorry")
  expect last_reply(sulking + ["sorry"]).contains("The captain says sorry.")
}

test "a culprit who's let off keeps its role, and isn't blamed when the mishap comes again" {
  var game = game_after(blamed + ["wait", "wait", "wait"])
  before = copy game.stage.roles
  expect enter(edit game, "wait")
    .ends_with("I'll let the captain off. Put the captain on the ship, quick.")
  expect game.stage.roles == before
  expect enter(edit game, "sink the ship").contains("AGAIN, because the captain sneezed!")
  for line in ["fix the ship", "tickle the captain"] {
    expect not enter(edit game, line).contains("sorry")
  }
}

test "a new culprit replaces the last, and a reason for another mishap with none doesn't" {
  lines = blamed + ["the cup is Bob", "pour water on the ship"]
  expect last_reply(lines + ["because of the rain", "hint"]) == "(Try: tickle the duck)"
  expect last_reply(lines + ["because of Bob", "tickle it"])
    .ends_with("Bob says sorry. Put the captain on the ship, quick.")
}

test "the errand ends silently if its reason is replaced or forgotten" {
  ending = each("because of a rock", "pretend the ship is a raft", "pretend the duck is a cook")
  expect not last_reply(blamed + [ending]).contains(each("sorry", "off."))
  expect last_reply(blamed + [ending, "hint"]) == "(Try: put the duck on the sponge)"
}

test "giving up on a wreck ends the errand that was waiting behind it" {
  lines = mended[..2] + ["because the captain sneezed", "wait", "wait", "wait"]
  expect last_reply(lines).ends_with("the submarine. Put the captain on the submarine, quick.")
}

test "neither a rescue nor a culprit can be skipped, and asking doesn't use up her patience" {
  lines = each(["launch the ship", "sink the ship"], blamed)
  var game = game_after(lines), patient = game_after(lines)
  for _ in 0..8 {
    expect enter(edit game, "skip") == "Not NOW. This is an EMERGENCY."
  }

  for _ in 0..5 {
    expect enter(edit game, "wait") == enter(edit patient, "wait")
  }

  expect enter(edit game, "skip").starts_with("All right.")
}

test "a sulk comes before an emergency" {
  expect last_reply(["sink the ship", "bedtime", "bedtime", "bedtime", "skip"])
    == "There's no more story until you say sorry."
}

test "a rescue that her own casting calls for comes after the skip, and before the next request" {
  var game = game_after(["drop the comb"])
  _ = follow_hints(edit game, until: "Put the princess in the tower.")
  expect enter(edit game, "skip")
    == "All right. That bit was boring anyway. Rescue the princess, before the eels come!"
  expect enter(edit game, "rescue the princess").ends_with("Say who it is!")
}
