import ./playing { enter, follow_hints, game_after, last_reply }

// The line's parts, with a bar between them.
fn divided(line: Str) -> Text {
  stage = game_after(["launch the ship"]).stage
  parts = divide(speech.read(stage, :duck, line), stage, true, :duck)
  parts.map(part => part.line).join(" | ")
}

test "a role may run on over a comma or an \"and\"" {
  line = each(
    "the comb is a gold and silver crown",
    "the comb is... a shark",
    "the comb is Dr. Teeth",
    "the captain is a big, bad wolf",
    "yes, the sponge is a big, fine ship",
  )
  expected = line.replace("yes, ", "yes | ")
  expect divided(line) == expected
  expect divided("{line} and the cup is a whale") == "{expected} | the cup is a whale"
}

test "after a right statement, a new role doesn't swallow a slip" {
  expect divided("I am the Sea King, the comb is a big, fat bully, time for bed")
    == "I am the Sea King | the comb is a big, fat bully | time for bed"
}

test "a part doesn't end inside a role's name" {
  line = "you are the Admiral, the fish and chips is the cup"
  expect last_reply(["the cup is some fish and chips", line]).contains("Yes, the fish and chips.")
}

test "harmless words don't turn a slip into a request" {
  expect last_reply(["you are the Admiral, the sponge is a zebra, now let's go"])
    .starts_with("NO. The sponge is the ship.")
}

test "talk stays whole, and isn't made wrong by the words after it" {
  line =
    each("ahoy, and avast", "I am ready, Admiral", "the captain is a hero and the ship is safe")
  expect divided(line) == line
  expect not last_reply(["launch the ship", line]).contains("NO.")
}

test "\"it\" means the thing that the part before was about" {
  expect last_reply(["launch the ship", "the sponge is the ship and it is not the captain"])
    == "Yes, the ship. Good remembering. Of course it isn't. That would be silly."
}

test "a part can't undo a role that the same line has just given" {
  var game = game_after([])
  clash = each("the cup is a shark", "the comb is a whale")
  expect enter(edit game, "the comb is a shark and {clash}").contains("too muddling")
  expect game.stage.title(:comb) == "the shark" and not game.stage.roles.has(:cup)
}

test "a part may answer Nell's question, unless another is wrong" {
  var game = game_after([])
  _ = follow_hints(edit game, until: "Say who it is!")
  expect enter(edit game, "you are the Admiral and the duck is the penguin")
    .starts_with("NO. The BOTTLE is the penguin.")
  expect enter(edit game, "the bottle is the penguin, Admiral").starts_with("Yes, the penguin!")
  _ = follow_hints(edit game, until: "What's the secret password?")
  expect enter(edit game, "you are the Admiral and the password is king shrimp")
    .contains("You may come in.")
}

test "a password still works once it has come to read as statements" {
  var game = game_after([])
  password = "the whale is a whale and the dragon is a whale"
  _ = follow_hints(edit game, until: "Say a really good one.")
  _ = enter(edit game, password)
  _ = follow_hints(edit game, until: "What's the secret password?")
  expect enter(edit game, password).contains("You may come in.")
}

test "a role that the same line has just given can be talked about" {
  talk = each("it is hungry", "it is a bully now", "the shark is hungry")
  expect last_reply(["the comb is a shark and {talk}"]) == last_reply(["the comb is a shark"])
}

test "the words after a line's first statement don't change what it says" {
  slip = each(
    "the duck is the ship, let's go!",
    "the duck is the ship, not the kraken",
    "the duck is the ship and the captain",
    "the comb is the ship, Admiral",
  )
  expect last_reply(["launch the ship", slip]).starts_with("NO. The SPONGE is the ship.")
  expect game_after(["the comb is a shark, not a whale"]).stage.title(:comb) == "the shark"
  expect game_after(["pretend the ship is a whale, okay?"]).stage.title(:sponge) == "the whale"
}

test "talk before a statement neither hides a slip nor makes one" {
  (line, reply) = each(
    ("the captain is safe and the sponge is the ship", "Yes, the ship."),
    ("ahoy captain, the sponge is the ship", "Yes, the ship."),
    ("Admiral. the ship is the sponge", "Yes, the ship."),
    ("Admiral, who is the sponge?", "You FORGOT?"),
    ("the ship is fast and I am a shrimp", "NO. You're the SEA KING."),
    ("time for bed, the sponge is the ship", "NO. We don't have that here."),
    ("let me see, the duck is the ship", "NO. The SPONGE is the ship."),
  )
  expect last_reply(["launch the ship", line]).starts_with(reply)
}

test "a statement keeps the words that lead up to it" {
  line = each(
    "now, the duck is a shark",
    "ok, let's pretend: the ship is a whale",
    "pretend, just for today, the ship is a whale",
    "let the big, old ship be a whale",
    "the comb, it's a shark",
    "the duck and the comb are the crew",
    "oh no, that's a shame",
    "the sea is rough, that's a shame",
  )
  expect divided(line) == line
}
