import random
import ./game { Game }
import ./playing { enter, game_after, last_reply, tricky_game }
import ./roles { Role }

fn meant(line: Str) -> Thing {
  var stage = Stage()
  stage.cast(:sponge, Role("ship"), :nells_idea)
  stage.cast(:sponge, Role("whale"), :nells_idea)
  stage.cast(:cup, Role("baby whale"), :nells_idea)
  stage.cast(:comb, Role("duck king"), :nells_idea)
  stage.cast(:soap, Role("king of the crabs"), :nells_idea)
  find(stage, :bottle, words.split(line))
}

test "a thing answers to its real name and to its role" {
  expect meant("sponge") == :sponge
  expect meant("the poor whale") == :sponge
  expect meant("baby whale") == :cup
  expect meant("baby") == :cup
  expect meant("duck") == :duck
  expect meant("duck king") == :comb
  expect meant("it") == :bottle
}

test "names that don't settle it" {
  expect meant("king") fails Muddle.ambiguous(:comb, :soap)
  expect meant("ship") fails Muddle.outdated(:sponge)
  expect meant("the piano") fails Muddle.unknown_name
}

const commands: [Str] = [
  "push $",
  "quickly fix $",
  "rescue $",
  "take $",
  "raise $",
  "pick $ up",
  "turn $ over",
  "drop $",
  "wear $",
  "take $ off the cup",
  "sail $ home",
  "put $ in the sea",
  "put $ on the sponge",
  "put $, gently, on the cup",
  "put the comb on $",
  "pour water on $",
  "flip $ and splash",
]

fn expect_things_to_answer_to_their_titles(game: Game) {
  for thing, role in game.stage.roles {
    for command in commands {
      line = command.replace("$", role.title)
      by_real_name = game.understand(command.replace("$", "the {thing}"))
      expect (line, game.understand(line)) == (line, by_real_name) and by_real_name.move is :act(_)
    }

    request = "pretend {role.title} is a zebra"
    :speak(said, _) = game.understand(request).move else panic("expected speech")
    expect (request, said.form) == (request, :proposal(thing, Role("zebra")))
  }
}

test "each thing answers to the very name that Nell calls it, as it does to its real one" (
  seed: Int,
) {
  var luck = random.new(seed)
  expect_things_to_answer_to_their_titles(tricky_game(edit luck))
}

test "so do three sailors whom she has turned into mermaids" {
  sailors: List<Str> = [
    "drop the duck",
    "drop the comb",
    "drop the bottle",
    "the duck is a sailor and the comb is a pirate and the bottle is a cook",
  ]
  game = game_after(sailors + List.filled<Str>(12, "wait"))
  expect game.stage.player_of("other other mermaid") is not none
  expect_things_to_answer_to_their_titles(game)
}

test "a role's name never takes over a command that Nell may ask for" {
  (name, command) = each(
    ("plug", "pull the plug"),
    ("water", "put the duck in the water"),
    ("edge", "put the duck on the edge"),
    ("duck on the sponge", "put the duck on the sponge"),
    ("ship in the sea", "put the ship in the sea"),
    ("splash", "splash"),
  )
  game = game_after(["the comb is a {name}"])
  expect game.stage.player_of(name) == :comb
  expect game.understand(command) == game_after([]).understand(command)
}

test "an old name doesn't sink somebody else" {
  game = game_after(["the cup is a baby whale", "pretend it is a crab", "the comb is a baby"])
  expect game.understand("sink the baby whale").move == :muddled(:outdated(:cup))
}

test "she doesn't object to an old name that I never said" {
  game = game_after(["the cup is a speed boat", "pretend it is a crab"])
  expect game.understand("set sail").move == :act(:handle(:sponge, :push))
}

test "a command is objected to just when it has an old name, whatever shares its words" {
  name = each("baby whale", "soap monster", "ship cat", "other mermaid", "speed boat", "boat")
  game = game_after([
    "launch the ship",
    "the cup is a {name}",
    "pretend the cup is a zebra",
    "the comb is a {each("baby", "mermaid", "blue giraffe", "baby giraffe")}",
  ])
  for command in commands {
    line = command.replace("$", "the {name}")
    expect (line, game.understand(line).move) == (line, :muddled(:outdated(:cup)))
  }

  for line in ["set sail", "sail home", "put the captain aboard", "put the captain on board"] {
    expect (line, game.understand(line)) == (line, game_after(["launch the ship"]).understand(line))
  }
}

test "the royal barge isn't my beard, nor the big piano a wolf" {
  var game = game_after(["the comb is a big bad wolf"], 3)
  expect enter(edit game, each("push the royal barge", "sink the big piano"))
    == "(Nothing here goes by that name. Try look, or story.)"
  expect enter(edit game, "pat the big one").starts_with("The comb jiggles under your finger.")
}

// Each role, a word of it that names nothing, and a part that's enough whatever is added.
const long_roles: [(Str, Str, Str)] = [
  ("a big bad wolf", "big", "wolf"),
  ("a tall blue giraffe", "blue", "giraffe"),
  ("Captain Mighty Quack", "mighty", "captain"),
  ("a queen of red hearts", "red", "hearts"),
]

test "a stray word of a role's name never makes another name mean that thing" {
  (role, stray, _) = each(long_roles)
  game = game_after(["the bottle is {role}"])
  word = each(stray, "royal")
  for name in [
    "$ piano", "$ whale", "old $ piano", "$ green one", "$, old piano", "$ and old piano",
  ] {
    for command in commands {
      line = command.replace("$", "the " + name.replace("$", word))
      expect (line, game.understand(line).move) is (_, :muddled(:unknown_name))
    }
  }

  expect game_after(["the bottle is {role}", "pretend the {stray} piano is a zebra"]).stage.roles
    == game.stage.roles
}

test "part of a name is enough with its last word, a known noun, or nothing but \"one\"" {
  (role, stray, enough) = each(long_roles)
  game = game_after(["the bottle is {role}"])
  name = each("the {enough}", "the poor old {enough}", "the {stray}", "the {stray} one")
  for command in commands + ["pick $ up off the cup"] {
    line = command.replace("$", name)
    expect (line, game.understand(line))
      == (line, game.understand(command.replace("$", "the bottle")))
  }

  for request in ["pretend", "ok, let's pretend that"] {
    expect game_after(["the bottle is {role}", "{request} {name} is a zebra"]).stage.title(:bottle)
      == "the zebra"
  }
}

test "the big one may be talked about, too" {
  expect last_reply(["the comb is a big bad wolf", "the big one is hungry"])
    .starts_with("The big bad wolf says RAAAR.")
}
