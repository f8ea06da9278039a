import random { Rng }
import ./game { Game }
import ./playing {
  beats_for, beats_if, enter, game_after, one_of, random_game, tricky_game, under_way,
}

// What Nell objects to in the line. The sponge is the ship, and the comb is the shark.
fn objection(line: Str, earlier: Str = "look") -> Objection? {
  var game = game_after(["the comb is a shark", earlier])
  before = copy game
  for beat in beats_for(edit game, line) {
    :objection(found) = beat else continue
    expect game.stage.roles == before.stage.roles and game.bath == before.bath
    return found
  }

  none
}

test "breaking the fiction" {
  line = each(
    "it's just a sponge",
    "the ship is only a wet sponge",
    "say what a nice sponge",
    "I command the sponge to float",
  )
  expect objection(line) == :real_name(:sponge, Role("ship"))
  expect objection(line, earlier: "tickle the cup") == :real_name(:sponge, Role("ship"))
  expect objection("the sponge is not a ship") == :denied(:sponge, Role("ship"))
  expect objection("the shark isn't real") == :only_pretend
  expect objection("time for bed") == :grown_up_talk
  expect objection("wash your hair") == :grown_up_talk
}

test "forgetting who is who" {
  expect objection("the sponge is a castle") == :wrong_role(:sponge, Role("ship"))
  expect objection("the cup is the shark") == :taken(:comb, Role("shark"))
  expect objection("who is the comb?") == :forgotten(:comb, Role("shark"))
  expect objection("I am Dad") == :wrong_player(true)
  expect objection("I am the Sea King", earlier: "squeeze the beard") == :wrong_player(false)
  expect objection("hello Nell") == :wrong_nell
  expect objection(each("push the shark", "ahoy, shark!"), earlier: "pretend the comb is an eel")
    == :outdated(:comb, Role("eel"))
}

test "she never objects to getting it right" {
  line = each(
    "squeeze the sponge",
    "the sponge is the ship",
    "the ship is the sponge",
    "the sponge is a fine ship",
    "the comb is not the ship",
    "the shark is a bully",
    "I am the king of the sea",
    "I am not a shrimp",
    "you are the Admiral",
    "aye aye, Admiral Nell",
    "say the cup looks lonely",
    "pretend the cup is the ship",
    "the ship is sinking",
    "say look out, a shark!",
  )
  expect objection(line) == none
}

test "nor to a right statement about an unusual name" {
  (line, earlier) = each(
    ("Bob is the cup", "the cup is Bob"),
    ("the cup is Bob today", "the cup is Bob"),
    ("the cup is bob", "the cup is Bob"),
    ("the soap monster is the cup", "the cup is a soap monster"),
    ("the soap monster is a beauty", "the cup is a soap monster"),
    ("the cup isn't the ship", "the cup is a pirate ship"),
  )
  expect objection(line, earlier) == none
}

test "a name with an asking word in it can't be taken without asking" {
  expect objection("the duck is the make-believe whale", earlier: "the cup is a make-believe whale")
    == :taken(:cup, Role("make believe whale"))
}

test "words after a right statement are judged by themselves" {
  expect objection("I am the Sea King, hear me roar") == none
  expect objection("the sponge is the ship, Admiral") == none
  expect objection("the sponge is the ship and the duck is the captain", "launch the ship") == none
}

test "a right statement doesn't hide a wrong one" {
  expect objection("the sponge is the ship and the duck is the ship", "launch the ship")
    == :taken(:sponge, Role("ship"))
}

test "there are other ways to say that it's only pretend" {
  line = each(
    "it's only make-believe",
    "it's only make believe",
    "it's just a story",
    "it's all made up",
  )
  expect objection(line) == :only_pretend
}

test "calling it made up is objected to like calling it pretend, whatever \"it\" is" {
  earlier = each("tickle the ship", "tickle the cup")
  opening = each("", "it's", "this is", "the ship is", "it was", "the sponge is the ship, but it's")
  spoiler = each(
    "only make-believe",
    "just Make Believe",
    "just a story",
    "only a silly story",
    "all made up",
    "really made-up",
  )
  for ending in ["", " now", ", you know"] {
    expect objection("{opening} only pretend{ending}", earlier) == :only_pretend
    expect objection("{opening} {spoiler}{ending}", earlier) == :only_pretend
  }
}

test "the same words are harmless when they don't deny the story" {
  line = each(
    "tell us all a story",
    "this is a lovely story",
    "the shark just made up a song",
    "the ship is made up of planks",
    "make believe the ship can fly",
    "the cup is a make-believe whale",
  )
  expect objection(line) == none
  expect objection("the cup is just a story", earlier: "the cup is a story") == none
  expect game_after(["make believe the ship is a whale"]).stage.title(:sponge) == "the whale"
}

test "playing along isn't forgetting who is who" {
  line = each(
    "who is steering the ship?",
    "I'm ready Admiral",
    "the shark is not a bad shark",
    "I'm not pretending",
  )
  expect objection(line) == none
}

fn objects_to(game: Game, line: Str) -> Bool {
  beats_if(game, line).any(beat => beat is :objection(_))
}

test "she lets talk about the cast pass, whenever she'd let an \"ahoy\" pass" (seed: Int) {
  var luck = random.new(seed)
  start = random_game(edit luck)
  if objects_to(start, "ahoy") { return }
  for _, role in start.stage.roles {
    subject = one_of(edit luck, [
      "who is",
      "who's",
      "who was",
      "I am",
      "I'm not",
      "you are",
      "{role.title} is not",
    ])
    link =
      one_of(edit luck, ["on", "behind", "chasing", "talking to", "going to save", "afraid of"])
    other = one_of(edit luck, [role.title, "the Sea King", "the Admiral", "a shrimp"])
    mood = one_of(edit luck, ["ready", "coming", "on it", "not scared"])
    fault = one_of(edit luck, ["bad", "slow", "smelly"])
    believer = one_of(edit luck, ["I'm", "we're", "this is"])
    spoiler = one_of(edit luck, ["pretending", "fake", "just imaginary"])
    lines = [
      "{subject} {link} {other}",
      "I'm {mood} Admiral",
      "{role.title} is not a {fault} {role.name}",
      "{believer} not {spoiler}",
    ]
    for line in lines { expect (line, objects_to(start, line)) == (line, false) }
  }
}

test "a statement is judged by what it says, and not by its last word" {
  right = each(
    "the sponge is the ship because you said so",
    "you are Admiral Nell",
    "I am the Sea King today",
  )
  expect objection(right) == none
  expect objection("the sponge isn't the ship any more") == :denied(:sponge, Role("ship"))
  expect objection("the sponge is only a pretend ship") == :only_pretend
  expect game_after(["pretend the ship is a whale instead of a ship"]).stage.title(:sponge)
    == "the whale"
}

test "a denial is still one with \"real\" or \"definitely\" in it" {
  denial = each("not a real", "not an actual", "not a proper", "not even a", "definitely not the")
  expect objection(
    each("the sponge is {denial} ship", "I am {denial} king", "you are {denial} admiral")
  ) is not none
  expect objection(each("the shark isn't a proper gentleman", "the sponge is definitely the ship"))
    == none
}

test "she notices \"sponges can't sail\" and \"you made it all up\"" {
  expect objection("sponges can't sail") == :real_name(:sponge, Role("ship"))
  expect objection(each("you made it all up", "the ship doesn't exist")) == :only_pretend
}

test "every form of a cast thing's real name breaks the fiction" {
  thing = each(Thing.all)
  line = "say silly {thing}{each("", "s", "'s", "s'")}"
  expect objection(line, earlier: "pretend the {thing} is a zebra") is some(:real_name(named, _))
    and named == thing
}

test "saying that anything was made up, or doesn't exist, breaks the fiction" {
  what = each("it", "that", "this", "it all", "all this", "everything")
  for maker in ["you made", "we just made", "you're making"] {
    expect objection("{maker} {what} up") == :only_pretend
  }

  for denial in ["doesn't", "does not", "doesn't really"] {
    expect objection("{what} {denial} exist") == :only_pretend
  }

  for line in ["we made {what} up the river", "{what} does exist"] {
    expect objection(line) == none
  }
}

test "compliments aren't scolded" {
  compliment = each("you're the boss", "I am a hero", "you are a genius", "I am your loyal servant")
  expect objection(compliment) == none
  expect objection("I am your father") == :wrong_player(true)
  expect objection("you are the captain", earlier: "put the ship in the sea") == :wrong_nell
}

fn reply_to(take game: Game, line: Str) -> Text { enter(edit game, line) }

test "at any point in the bath, a noun that she doesn't know is heard as \"clever\" is" (
  seed: Int,
) {
  var luck = random.new(seed)
  game = random_game(edit luck)
  for _ in 0..20 {
    subject = one_of(edit luck, ["I am", "I'm not", "you're", "you aren't", "oh, you are really"])
    article = one_of(edit luck, ["a", "the", "my", "your", "a big", "the royal", "a brave, bold"])
    noun = one_of(edit luck, ["hero", "boss", "genius", "servant", "STAR"])
    ending = one_of(edit luck, [
      "",
      "!",
      " today",
      ", Admiral",
      " of the ship",
      " who saved the captain",
      ", time for bed",
      " and I am a shrimp",
    ])
    line = "{subject} {article} {noun}{ending}"

    // If the line becomes the password, she repeats it.
    repeated = "{article} {noun}".replace(",", "").upper_ascii()
    reply = reply_to(game, line).replace(repeated, "CLEVER")
    expect (line, reply) == (line, reply_to(game, "{subject} clever{ending}"))
  }
}

test "she still judges what she knows, a role in use, a title, a name and the family" {
  claimed = each(
    "a pirate",
    "a brave and noble pirate",
    "a big, bad wolf",
    "the captain of the guard",
    "a pirate forever",
    "the giraffe",
    "a tall giraffe",
    "the blue giraffe today",
    "a shrimp",
    "Bob",
    "the Great Gonzo",
    "your father",
    "your dear, old mother",
    "a daddy",
    "the mommy",
    "a mummy",
    "a parent",
    "a grown-up",
    "an adult",
    "a child",
    "a silly kid",
    "my daughter",
    "a person",
    "only a human",
  )
  for opening in ["", "oh, ", "the sponge is the ship and "] {
    earlier = "the cup is a blue giraffe"
    expect objection("{opening}I am {claimed}", earlier) == :wrong_player(true)
    expect objection("{opening}you are {claimed}", earlier) == :wrong_nell
    expect objection("{opening}I am not {claimed}", earlier) == none
  }

  expect objection(each("I am the Admiral", "I am not the king")) == :wrong_player(true)
  expect objection(each("you are the Sea King", "you aren't a real admiral")) == :wrong_nell
}

test "\"there is no ship\" denies the story" {
  earlier = "put the ship in the sea"
  expect objection(each("there is no ship", "there's no such thing as a kraken"), earlier)
    == :only_pretend
  expect objection("there is no captain on the ship", earlier) == none
}

test "at any point in the bath, denying any role is like saying that it doesn't exist" (seed: Int) {
  var luck = random.new(seed)
  game = tricky_game(edit luck)
  for _, role in game.stage.roles {
    opening = one_of(edit luck, [
      "there is no",
      "There's no",
      "there isn't any",
      "there's no such thing as a",
      "no such thing as a",
    ])
    frame = one_of(edit luck, [
      "$",
      "say $",
      "\"$!\"",
      "oh, $",
      "$, Admiral",
      "you are the Admiral and $",
      "$ and you are the Admiral",
      "hooray because $",
    ])
    line = frame.replace("$", "{opening} {role.name}")
    expect (line, reply_to(game, line)) == (line, reply_to(game, "say it doesn't exist"))
  }
}

test "nothing else in the line hides a denial" {
  line = each(
    "there is no beard",
    "there's no such thing as a sponge",
    "pretend there is no such thing",
    "the cup is a whale and there's no ship",
    "there's no ship and the sponge is the ship",
    "there's no shark, it is the ship",
    "there is no ship, time for bed",
    "sorry, but there is no ship",
  )
  expect objection(line, earlier: "bedtime") == :only_pretend
  expect objection("time for bed, there is no ship") == :grown_up_talk
}

test "saying what isn't somewhere, or isn't in the story, denies nothing" {
  line = each(
    "there is no shark on the ship",
    "there's no ship like ours",
    "there is no kraken",
    "there isn't any wind",
    "there is no royal",
    "there is no",
    "I hope there is no shark",
    "sorry, I shouldn't have said there's no such thing",
  )
  expect objection(line, earlier: "bedtime") == none
}

test "\"the sponge is not wet\" still says sponge" {
  earlier = "put the ship in the sea"
  expect objection("the sponge is not wet", earlier) == :real_name(:sponge, Role("ship"))
  expect objection(each("the sponge is not the captain", "the ship is not wet"), earlier) == none
}

test "a \"not\" before a description makes no difference to her objection" {
  subject = each("the sponge", "the comb", "the soap", "the ship", "the duck", "Captain Duck")
  earlier = "the duck is Captain Duck"
  for description in [
    "wet", "a bit wet", "sinking", "very nice", "on the ship", "chasing the shark", "on the sponge",
    "wet like sponges",
  ] {
    line = "{subject} is not {description}"
    expect (line, objection(line, earlier))
      == (line, objection("{subject} is {description}", earlier))
  }
}

test "denying a plain role, or one in use, still excuses a real name" {
  role = each("a zebra", "the shark", "treasure", "Bob", "cheese", "smelly cheese")
  line = "the sponge is not {role}{each("", " today", ", Admiral")}"
  expect objection(line, earlier: "the soap is smelly cheese") == none
  expect objection("the sponge isn't real") == :only_pretend
}

const with_a_whale: List<Str> = under_way + ["a whale", "bananas"]

test "the whale may be a friend of the captain, but not the captain of the ship" {
  game = game_after(with_a_whale)
  expect reply_to(game, "the whale is a friend of the captain")
    == reply_to(game, "the whale is fond of the captain")
  expect reply_to(game, "the whale is the captain of the ship")
    .starts_with("NO. The bottle is the whale.")
}

// As in "a friend of the captain". Nell doesn't know the first noun.
fn random_relation(edit luck: Rng, other: Str) -> Text {
  noun = one_of(edit luck, ["a friend", "the boss", "our hero", "a big help", "a brave, bold ally"])
  "{noun} {one_of(edit luck, ["of", "to", "for", "with", "in", "on"])} {other}"
}

test "at any point in the bath, what one character is to another is heard as any talk is" (
  seed: Int,
) {
  var luck = random.new(seed)
  game = random_game(edit luck)
  titles = game.stage.roles.map((_, role) => role.title[..])
  for _ in 0..20 {
    subject = one_of(edit luck, titles + ["I", "you"])
    verb = if subject == "I" { "am" } else if subject == "you" { "are" } else { "is" }
    other = one_of(edit luck, titles + ["the Admiral", "the Sea King", "a pirate", "every fish"])
    relation = random_relation(edit luck, other)
    frame = one_of(edit luck, ["$", "say $!", "oh, $", "$, Admiral", "you are the Admiral and $"])
    line = frame.replace("$", "{subject} {verb} {relation}")
    usual = frame.replace("$", "{subject} {verb} fond of {other}")

    // If the line becomes the password, she repeats it.
    repeated = relation.replace(",", "").upper_ascii()
    reply = reply_to(game, line).replace(repeated, "fond of {other}".upper_ascii())
    expect (line, reply) == (line, reply_to(game, usual))
  }
}

test "it isn't scolded the other way around either" (seed: Int) {
  var luck = random.new(seed)
  game = game_after(with_a_whale)
  titles = game.stage.roles.map((_, role) => role.title[..])
  for title in titles {
    relation = random_relation(edit luck, one_of(edit luck, titles))
    line = "{one_of(edit luck, ["", "I think ", "of course "])}{relation} is {title}"
    expect (line, objects_to(game, line)) == (line, false)
  }
}

test "the role before the link is still judged, whoever comes after it" {
  game = game_after(with_a_whale)
  (statement, is_a_slip) = each(
    ("the whale is the whale", false),
    ("the whale is a dolphin", false),
    ("the duck is the captain", false),
    ("I am the Sea King", false),
    ("you are the Admiral", false),
    ("the whale is the captain", true),
    ("the whale is a shark", true),
    ("of course the captain is a shark", true),
    ("I am a pirate", true),
  )
  for link in ["of", "to", "for", "with", "in", "on"] {
    for other in ["the ship", "the treasure", "a crab", "Bob"] {
      line = "{statement} {link} {other}"
      expect (line, objects_to(game, line)) == (line, is_a_slip)
    }
  }
}
