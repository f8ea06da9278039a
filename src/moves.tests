import random { Rng }
import ./game { Game }
import ./playing {
  enter, game_after, hint, last_reply, one_of, random_game, tricky_game, under_way,
}
import ./speech { Form }
import ./things { Thing }

pub fn move(line: Str) -> Move { game_after(["launch the ship"]).understand(line).move }

test "commands may be worded as people talk" {
  expect move("Put the ship in the sea, Sea King.") == :act(:put(:sponge, :water))
  expect move("put the captain on board") == :act(:put(:duck, :on(:sponge)))
  expect move("sail home") == :act(:put(:sponge, :edge))
  line = each("set sail", "I push the boat", "aye aye, let's sail the ship to the party")
  expect move(line) == :act(:handle(:sponge, :push))
}

test "a command that can't be done isn't mistaken for another, or for speech" {
  expect move("lick the sponge") == :muddled(:unknown_verb)
  expect move("put the soap on Nell's head") == :muddled(:unknown_name)
}

test "speech isn't mistaken for a command" {
  expect move(each("say sink the ship", "\"splash!\"", "wait, the cup is a whale")) is :speak(_, _)
  expect move("now the duck is safe") is :speak(_, _)
  expect move("pretend the ship can fly") is :speak(Speech { form: :supposition, .. }, _)
}

test "one extra word doesn't ruin a command" {
  line = each(
    "put the ship in the sea sneakily",
    "put the ship in the sea now",
    "carefully put the sponge in the water",
  )
  expect move(line) == :act(:put(:sponge, :water))
}

test "a verb or a name may end in -ly" {
  game = game_after(["the comb is Sally"])
  expect game.understand("slowly fly Sally").move == :act(:handle(:comb, :fly))
  expect game.understand("quietly rescue Sally").move == :act(:put(:comb, :edge))
}

// Roles whose names could be taken for something else. Polly is an old name of the soap's.
const awkward_cast: [Str] = [
  "the comb is Sally",
  "the duck is a friendly butterfly",
  "the soap is Polly",
  "pretend Polly is a whale",
  "the cup is a search and rescue plane",
  "the bottle is a big, bad wolf",
]

fn random_command(edit luck: Rng) -> Text {
  things: [Str] = [
    "the ship",
    "sponge",
    "the search and rescue plane",
    "the big, bad wolf",
    "it",
    "Sally",
    "the butterfly",
    "Polly",
    "the piano",
  ]
  template = one_of(edit luck, [
    "put $1 in the sea", "put $1 on $2", "put $1 in", "drop $1", "take $1 off $2", "pick $1 up",
    "fly $1", "push $1", "sail $1 home", "turn $1 over", "pour water on $1", "lick the soap",
    "put the beard on", "set sail", "splash", "wait", "pull the plug", "look", "story", "hint",
    "skip", "skip it",
  ])
  template.replace("$1", one_of(edit luck, things)).replace("$2", one_of(edit luck, things))
}

test "\"now\" and words in -ly make no difference at either end of any command" (seed: Int) {
  var luck = random.new(seed)
  game = each(game_after(awkward_cast), random_game(edit luck, awkward_cast))
  extras: [Str] = ["", "now", "sneakily", "CAREFULLY", "splendiferously", "now really slowly"]
  for _ in 0..40 {
    command = random_command(edit luck)
    line = "{one_of(edit luck, extras)} {command} {one_of(edit luck, extras)}"
    expect (line, game.understand(line)) == (line, game.understand(command))
  }
}

test "a noun in -ly isn't dropped, which would send the thing somewhere else" {
  expect move(each("put the duck on my belly", "put the duck on Molly now"))
    == :muddled(:unknown_name)
}

test "adverbs mix with other spare words, and are speech by themselves" {
  expect move("please carefully push the ship now please") == :act(:handle(:sponge, :push))
  expect move(each("really?", "now")) is :speak(_, _)
}

const joints: [Str] = [
  " and ", " then ", " AND THEN ", ", ", ", and now ", ". ", "! ", "; ", " - ", " & ",
]

test "two commands don't become a third" {
  expect last_reply(["put the soap in the sea and push the ship"])
    == "The soap goes straight to the bottom.\n(One thing at a time.)"
  expect last_reply(["dunk the duck and the cup"])
    == "(Do you mean the duck or the cup? One at a time.)"
}

test "of any two commands, just the first is done, as if it were alone" (seed: Int) {
  var luck = random.new(seed)
  game = each(game_after(awkward_cast), random_game(edit luck, awkward_cast))
  for _ in 0..20 {
    first = random_command(edit luck)
    line = first + one_of(edit luck, joints) + random_command(edit luck)
    var alone = copy game, joined = copy game
    reply = enter(edit alone, first)
    expect (line, enter(edit joined, line)) == (line, "{reply}\n(One thing at a time.)")
    expect joined.bath == alone.bath and joined.stage.roles == alone.stage.roles
  }
}

test "whatever words follow a command, the hands do that or nothing" (seed: Int) {
  var luck = random.new(seed)
  game = each(game_after(awkward_cast), random_game(edit luck, awkward_cast))
  for _ in 0..20 {
    command = random_command(edit luck)
    more = one_of(edit luck, [
      "jump on the ship",
      "the ship sails home",
      "good old ship",
      "give it to Sally",
      "off to the desert",
    ])
    line = command + one_of(edit luck, joints) + more
    var alone = copy game, joined = copy game
    _ = enter(edit alone, command)
    _ = enter(edit joined, line)
    if joined.bath != game.bath { expect (line, joined.bath) == (line, alone.bath) }
  }
}

test "one command may have punctuation or an \"and\" inside it" {
  line = each(
    "slowly and carefully put the duck on the ship",
    "put the duck slowly and carefully on the ship",
    "put the duck, gently, on the ship",
    "put the duck (the captain) on the ship",
    "put the big and yellow duck on the ship",
    "put Mr. Duck on the ship",
    "put... the duck on the ship",
    "put the duck on... the ship",
    "put the duck on the big and fluffy sponge",
    "put the duck on the ship, not the cup",
  )
  expect game_after(["launch the ship"]).understand(line)
    == Reading { move: :act(:put(:duck, :on(:sponge))) }
}

test "a role's name isn't cut in two" {
  line = "put the big{each(",", " and")} bad wolf on the search and rescue plane"
  expect game_after(awkward_cast).understand(line)
    == Reading { move: :act(:put(:bottle, :on(:cup))) }
}

test "nor is an old name, which Nell has to object to" {
  game = game_after(awkward_cast + ["pretend the cup is an eel", "pretend the bottle is a crab"])
  (name, thing) =
    each(("the search and rescue plane", Thing.cup), ("the big, bad wolf", Thing.bottle))
  expect game.understand("push {name}") == Reading { move: :muddled(:outdated(thing)) }
}

test "a verb in the middle of talk isn't a command" {
  line = each(
    "whales swim and splash",
    "whales jump, and splash",
    "don't push the ship and sink it",
    "Oh no! A storm!",
    "Help! Help!",
  )
  expect move(line) is :speak(_, _)
}

test "a name isn't carried out as a command" {
  expect move(each("a storm!", "a sail boat")) is :speak(_, _)
  expect move("make a storm") == :act(:splash)
  expect move("dive the boat") == :act(:handle(:sponge, :dunk))
}

// The first word of each of these is a verb in some command.
const names_with_verbs: [Str] = [
  "storm",
  "splash zone",
  "dive boat",
  "sail",
  "rescue boat",
  "pet dog",
  "empty bottle",
  "fly",
  "float",
  "drop of soap",
  "row boat",
  "tap",
  "drain",
  "plug",
  "watch",
  "scoop",
  "pull plug",
  "back flip",
  "dive and rescue boat",
  "hug for the captain",
  "look",
  "story",
  "hint",
  "skip",
  "shout",
]

fn random_name(edit luck: Rng) -> Text {
  article = one_of(edit luck, ["a", "A", "an", "the", "THE", "my", "our", "your", "some"])
  "{article} {one_of(edit luck, names_with_verbs)}"
}

test "naming something is speech, at any time in the bath" (seed: Int) {
  var luck = random.new(seed), game = game_after([], seed)
  while not game.is_over {
    opening = one_of(edit luck, ["", "", "ok ", "now ", "slowly ", "please ", "oh, ", "um, maybe "])
    line = opening + random_name(edit luck) + one_of(edit luck, ["", "!", " please", ", Admiral"])
    expect (line, game.understand(line).move) is (_, :speak(_, _))
    _ = enter(edit game, hint(game))
  }
}

test "a name beside a command is neither done nor counted as a second one" (seed: Int) {
  var luck = random.new(seed)
  game = each(game_after(["launch the ship"]), random_game(edit luck))
  command = "put the soap in the sea"
  name = one_of(edit luck, ["", "ok "]) + random_name(edit luck).replace(" and ", " ")
  for line in ["{name}, {command}", "{command}, {name}"] {
    expect (line, game.understand(line)) == (line, game.understand(command))
  }
}

test "making a spare thing a storm cloud makes no wave" {
  expect move("make the bottle a storm cloud") is :speak(_, _)
  expect move(each("make a storm for the cup", "make it a big storm")) == :act(:splash)
}

test "any way of giving a spare thing any name is speech" {
  game = game_after(["launch the ship", "tickle the bottle"])
  request = each(
    "make it $",
    "let's make it $",
    "make the comb $",
    "call it $",
    "it's $",
    "pretend the cup is $",
    "let it be $",
  )
  name = each(names_with_verbs + ["wave", "big splash", "beard", "sea foam"])
  expect game.understand(request.replace("$", "a {name}")).move is :speak(_, _)
}

test "a command about a thing leaves the plug in, and makes no wave" {
  expect move("drain the ship") == :act(:handle(:sponge, :mend))
  expect move("take the duck away from the plug") == :act(:put(:duck, :edge))
  expect move("raise the ship from the waves") == :act(:put(:sponge, :edge))
  expect game_after(["the cup is a spark plug"]).understand("take the old spark plug").move
    == :act(:put(:cup, :edge))
  expect move(each("make the captain wave", "storm ahead!", "watch out!")) is :speak(_, _)
  expect game_after(["make the ship a storm cloud"]).stage.title(:sponge) == "the storm cloud"
}

test "no line whose object is a thing moves the plug or makes a wave, whatever follows" (
  seed: Int,
) {
  var luck = random.new(seed)
  game = tricky_game(edit luck)
  for thing in Thing.all {
    verb = one_of(edit luck, ["drain", "make", "summon", "raise", "pull", "remove", "take", "put"])
    name = one_of(edit luck, [game.stage.title(thing), "the {thing}"])
      .replace("the ", one_of(edit luck, ["the ", "the old "]))
    more = one_of(edit luck, [
      "", "wave", "a storm cloud", "from the waves", "out of the storm", "off the plug",
      "in the bath",
    ])
    line = "{verb} {name} {more}"
    expect (line, game.understand(line).move) is not (_, :act(:splash | :pull_plug | :replace_plug))
  }
}

test "the plug and the water answer to their commands, whoever is in the story" (seed: Int) {
  var luck = random.new(seed)
  game = tricky_game(edit luck)
  for line in ["pull out the old plug", "take the plug out of the bath", "drain the tub", "drain"] {
    expect (line, game.understand(line).move) is (_, :act(:pull_plug))
  }

  for line in ["storm!", "make a big sea storm", "make waves for the duck", "raise up a storm"] {
    expect (line, game.understand(line).move) is (_, :act(:splash))
  }

  expect game.understand("scoop a royal beard").move == :act(:put(:foam, :chin))
}

test "\"dive off the ship\" doesn't sink it" {
  expect move(each("dive off the ship", "get on the ship, captain!")) == :muddled(:no_name)
}

test "being told to go to a thing, or from it, never moves the thing" {
  verb = each("get", "swim", "dive", "fly", "hide", "sail", "steer", "row", "float", "move")
  way = each(
    "on",
    "back on",
    "into",
    "aboard",
    "to",
    "over to",
    "off",
    "out of",
    "away from",
    "under",
    "behind",
    "next to",
    "around",
    "past",
    "toward",
  )
  line = "{verb} {way} {each("the ship", "it")}"
  expect (line, move(line)) is (_, :muddled(_))
}

test "a thing may still follow a word that belongs to the verb" {
  line = each("get out the cup", "get back the cup", "take off the cup", "pull in the cup")
  expect move(line) == :act(:put(:cup, :edge))
}

test "turning the ship into a submarine doesn't tip the captain into the sea" {
  var game = game_after(under_way)
  before = copy game.bath
  _ = enter(edit game, "turn the ship into a submarine")
  expect game.stage.title(:sponge) == "the submarine" and game.bath == before
}

fn form_of(game: Game, line: Str) -> Form? {
  if game.understand(line).move is :speak(said, _) { said.form } else { none }
}

test "turning anything into anything is pretending, and never a deed" (seed: Int) {
  var luck = random.new(seed)
  game = random_game(edit luck)
  for thing in Thing.all {
    opening = one_of(edit luck, ["turn", "Turn", "let's turn", "now turn", "please turn", "I turn"])
    name = one_of(edit luck, [game.stage.title(thing), "the {thing}"])
    role = one_of(edit luck, ["a zebra", "an ice floe", "Bob", "a dive boat"])
    line = "{opening} {name} into {role}"
    expect (line, form_of(game, line)) == (line, form_of(game, "pretend the {thing} is {role}"))

    steering = "{opening} {name} into the wind"
    expect (steering, game.understand(steering).move)
      is (_, :muddled(:unknown_verb) | :speak(Speech { form: :remark(_), .. }, _))
  }
}

test "plain commands survive the words that make others doubtful" {
  expect move(each("drain the plug", "drain the big tub", "drain the water out of the bath"))
    == :act(:pull_plug)
  expect move(each("drop the soap next", "put the soap at the bottom of the sea"))
    == :act(:put(:soap, :water))
  expect move("put the soap on the floor of the bathroom") == :act(:put(:soap, :floor))
  expect move("put the beard on the {each("shrimp", "Sea King")}'s chin")
    == :act(:put(:foam, :chin))
  expect move("pour water over the duck in the sea") is :muddled(_)
  expect move("dive in") == :muddled(:no_name)
}
