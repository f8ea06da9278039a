import random { Rng }
import ./game { Game }
import ./moves { Reading }
import ./playing { enter, game_after, last_reply, one_of, random_game, under_way }

const after_a_slip: [Str] = ["put the ship in the sea", "it's just a sponge"]

test "owning up doesn't lift the ship out" {
  var game = game_after(after_a_slip, 3)
  expect enter(edit game, "sorry, I get it now") == "That's all right. You're only learning."
  expect game.bath.place(:sponge) == :afloat
}

test "nor does a taunt, and making him wave makes no wave" {
  var game = game_after(after_a_slip, 3)
  before = copy game.bath
  for line in ["oh, I get it", "take that!", "make him wave"] {
    expect enter(edit game, line).starts_with("I'll write that in the log.")
    expect game.bath == before
  }

  expect last_reply(after_a_slip + ["take the ship"]).starts_with("The sponge sits dripping")
}

fn random_figure(edit luck: Rng) -> Text {
  opening = one_of(edit luck, ["", "", "ok ", "now ", "please ", "OK now finally "])
  figure = one_of(edit luck, [
    "I get it",
    "I really get it",
    "I take it back",
    "I take that back",
    "take that",
    "TAKE THAT",
    "make him wave",
    "make her wave",
    "let's make it wave",
    "make him wave at the ship",
  ])
  ending = one_of(edit luck, [
    "",
    "",
    " now",
    " ok",
    " completely",
    " again please",
    " now because I love the ship",
  ])
  opening + figure + ending
}

// What the line asks for, or none if it's speech.
fn request_in(game: Game, line: Str) -> Reading? {
  reading = game.understand(line)
  if reading.move is :speak(_, _) { none } else { reading }
}

test "wherever a figure of speech is in a line, the hands do as they would for any talk" (
  seed: Int,
) {
  var luck = random.new(seed)
  game = random_game(edit luck)
  for _ in 0..20 {
    frame = one_of(edit luck, [
      "$",
      "$!",
      "sorry, $",
      "oh, $, Admiral",
      "$, push the sponge",
      "$ and splash",
      "push the sponge, $",
      "splash and $",
      "put the soap, $, on the sponge",
      "look, $",
    ])
    line = frame.replace("$", random_figure(edit luck))
    expect (line, request_in(game, line)) == (line, request_in(game, frame.replace("$", "hooray")))
  }
}

test "no line with a figure of speech names the friend, or closes her question" (seed: Int) {
  var luck = random.new(seed), game = game_after(under_way)
  before = copy game
  for _ in 0..20 {
    frame = one_of(edit luck, [
      "$",
      "um, $",
      "maybe $ please",
      "no, $",
      "$, you bully",
      "$! make it a big storm",
      "maybe splash, $",
    ])
    line = frame.replace("$", random_figure(edit luck))
    _ = enter(edit game, line)
    expect (line, game.stage.roles, game.bath) == (line, before.stage.roles, before.bath)
  }

  expect enter(edit game, "giraffe").starts_with("YES. The bottle is the giraffe.")
}

test "the same words are a command when they aren't the whole of a part" {
  game = game_after(["launch the ship", "tickle the ship"])
  for line in ["get it", "I get it out of the sea", "I take it", "take that out", "take it back"] {
    expect (line, game.understand(line).move) is (_, :act(:put(:sponge, :edge)))
  }

  expect game.understand(each("make it a wave", "make her a big wave")).move == :act(:splash)
}

test "a warning isn't carried out" {
  var game = game_after(["put the ship in the sea"], 3)
  before = copy game.bath
  expect enter(edit game, "don't sink the ship, pull the plug, or splash")
    .starts_with("The ship says toot.")
  expect enter(edit game, "if the captain shouts, pull the plug")
    == "The captain says how do you do."
  expect game.bath == before
  expect game.understand(each("don't worry, push the ship", "push the ship if you like"))
    == Reading { move: :act(:handle(:sponge, :push)) }
}

const deeds: [Str] = [
  "pull the plug",
  "sink the ship",
  "splash",
  "wait",
  "make it a big storm",
  "put the soap on the floor",
  "wear the bottle as a hat",
  "scoop a beard",
  "unplug it",
  "replace the plug",
  "quit",
  "shout",
]

const joints: [Str] = [", ", ", or ", " and ", ", then ", " then ", ". ", "! ", "; ", " but "]

// It has one or more commands in it, and asks for none of them.
fn random_warning(edit luck: Rng) -> Text {
  var line = one_of(edit luck, ["", "", "please ", "now ", "ok ", "we ", "only "])
  if luck.below(2) == 0 {
    line += one_of(edit luck, ["don't ", "Don’t ", "dont ", "do not ", "NEVER ", "never ever "])
    line += one_of(edit luck, ["", "", "suddenly "]) + one_of(edit luck, deeds)
  } else {
    line += one_of(edit luck, ["if ", "If ", "when "])
    line += one_of(edit luck, [
      "the captain shouts", "anyone shouts", "you like", "the bottle tips",
    ])
  }

  for _ in 0..=luck.below(3) { line += one_of(edit luck, joints) + one_of(edit luck, deeds) }
  line
}

test "at any point in the bath, a line that only warns is speech" (seed: Int) {
  var luck = random.new(seed)
  game = random_game(edit luck)
  for _ in 0..20 {
    talk = one_of(edit luck, ["", "ok, ", "Admiral, ", "oh no! ", "hold on because ", "I get it, "])
    line = talk + random_warning(edit luck)
    expect (line, request_in(game, line)) is (_, none)
  }
}

test "a command before a warning is done as if it were alone" (seed: Int) {
  var luck = random.new(seed)
  game = random_game(edit luck)
  for _ in 0..20 {
    command = one_of(edit luck, ["push the sponge", "drop the soap", "splash", "sink", "take it"])
    joint = one_of(edit luck, [", ", " but ", " and ", ". ", " now because "])
    line = command + joint + random_warning(edit luck)
    expect (line, game.understand(line)) == (line, game.understand(command))
  }
}

test "a command that I only warn of casts nothing, not even the friend" (seed: Int) {
  var luck = random.new(seed)
  start = game_after(each(under_way, ["launch the ship", "tickle the ship"]))
  for _ in 0..20 {
    var game = copy start
    var line = one_of(edit luck, ["", "", "no, ", "um, maybe "]) + random_warning(edit luck)
    line += ", splash"
    _ = enter(edit game, line)
    expect (line, game.stage.roles) == (line, start.stage.roles)
  }
}

test "nor does a bare warning name the friend" {
  line = each("don't splash", "when whales jump", "if the bottle sinks, you lose")
  expect not game_after(under_way + [line]).stage.roles.has(:bottle)
}

test "a place that I warn of isn't where the thing goes" {
  line = "drop the soap, don't put it on the ship, on the cup, or on the floor"
  expect game_after([]).understand(line) == Reading { move: :act(:put(:soap, :water)) }
}

test "what isn't warned of still counts" {
  game = game_after(["launch the ship"])
  expect game.understand("put the duck, {each("if you like", "don't drop it")}, on the ship").move
    == :act(:put(:duck, :on(:sponge)))
  expect game.understand("never mind, push the ship").move == :act(:handle(:sponge, :push))
  expect game.understand("lick the soap, if you like").move == :muddled(:unknown_verb)
  for line in [
    "don't splash, pretend the ship is a whale",
    "let the sponge be a whale, if you like",
  ] {
    expect game_after([line]).stage.title(:sponge) == "the whale"
  }

  expect game_after(under_way + ["you pick, if you like"]).stage.title(:bottle) == "the dentist"
}

test "a name that begins with a conjunction isn't cut there" {
  name = each("and of foam Bob", "but duck", "then whale")
  expect last_reply(["pretend the bottle is a {name}", "squeeze the {name}"])
    .starts_with("You squeeze the bottle.")
}
