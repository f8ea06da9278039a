import random { Rng }
import ./beats { Casting }
import ./playing { beats_for, enter, game_after, hint, is_spoken, last_reply, one_of, random_game }

test "the player casts a spare thing, and may recast one by asking" {
  game = game_after(["the comb is a shark", "pretend the sponge is an island"])
  expect game.stage.roles.get(:comb) == Role("shark")
  expect game.stage.roles.get(:sponge) == Role("island")
}

test "some roles aren't to be had" {
  var game = game_after([])
  before = copy game.stage.roles
  _ = enter(
    edit game,
    each(
      "pretend the foam is a cloud",
      "pretend the comb is the royal beard",
      "the comb is the sea king",
      "the comb is a duck",
      "the comb is a comb",
    ),
  )
  expect game.stage.roles == before
}

test "she gets firmer, and then wants an apology" {
  slip = "it's only pretend"
  expect last_reply([slip, slip]).starts_with("Nell folds her arms.")
  expect last_reply([slip, slip, slip]).ends_with("until you say sorry.")
  expect last_reply([slip, slip, slip, "sorry", slip]) == "It is NOT pretend. It's HAPPENING."
}

test "a royal decree moves nothing" {
  expect last_reply(["sink the ship", "I command the ship to rise"])
    .starts_with("The sponge does nothing at all.")
}

test "talk about the captain and the ship leaves them their roles" {
  var game = game_after(["put the ship in the sea"])
  expect enter(edit game, "the captain is safe now").starts_with("The captain says how do you do.")
  expect enter(edit game, "the ship will be fine") == "The ship says toot."
  expect enter(edit game, "the captain is a hero now").starts_with("The captain says")
  expect game.stage.title(:sponge) == "the ship" and game.stage.title(:duck) == "the captain"
}

test "asking changes a role only if it plainly names another" {
  var game = game_after([])
  expect enter(edit game, "pretend the ship is fast")
    == "All right. But only when nobody's looking."
  expect enter(edit game, "make the ship a submarine").contains("it's the submarine.")
  expect enter(edit game, "the sponge is a whale now").contains("it's the whale.")
}

// A remark and an order, about something that goes by one of the titles or by a pronoun.
fn random_talk(edit luck: Rng, titles: [Str]) -> List<Text> {
  opening = one_of(edit luck, [
    "", "", "now", "say", "what if", "let's say", "I suppose", "make sure", "cast off!",
    "let me see if", "don't let",
  ])
  name = one_of(edit luck, titles + ["the boat", "it", "she", "that"])
  verb = one_of(edit luck, ["is", "is now", "be", "will be", "can be", "sails as"])
  news = one_of(edit luck, ["safe", "full of gold", "a hero", "a shark", "the ship", "Bob"])
  ending =
    one_of(edit luck, ["", " now", " if you ask me", ", let's go", ", let it be", ", make way"])
  errand = one_of(edit luck, ["walk the plank", "go to the island"])
  ["{opening} {name} {verb} {news}{ending}", "make {name} {errand}{ending}"]
}

test "no talk inside the story takes a role away" (seed: Int) {
  var luck = random.new(seed)
  title = one_of(edit luck, ["the captain", "Sally", "Captain Duck", "the soap king"])
  start = game_after(["launch the ship", "pretend the duck is {title}", "tickle the duck"])
  for _ in 0..20 {
    for line in random_talk(edit luck, [title, "the ship"]) {
      var game = copy start
      _ = enter(edit game, line)
      expect (line, game.stage.roles) == (line, start.stage.roles)
    }
  }
}

test "no run of talk takes a role away, at any point in the bath" (seed: Int) {
  var luck = random.new(seed), game = random_game(edit luck)
  for _ in 0..10 {
    titles = game.stage.roles.map((_, role) => role.title)
    for line in random_talk(edit luck, titles.map(title => title[..])) {
      is_asking = is_spoken(hint(game))
      told = beats_for(edit game, line)

      // Talk may answer a question, and so begin a scene, for which Nell casts as she likes.
      reply = if is_asking and told.find(:breath) is some(at) { told[..at] } else { told[..] }
      lost = reply.filter(beat => beat is :casting(Casting { was: some(_), .. }))
      expect (line, lost) is (_, [])
    }

    if hint(game) == "say sorry" and luck.below(2) == 0 { _ = enter(edit game, "sorry") }
  }
}

test "a word in a thing's own name doesn't ask for a new role" {
  name = each("make-believe whale", "pretend shark", "cast iron pan", "go kart", "show-off")
  var game = game_after(["the cup is a {name}"])
  before = copy game.stage.roles
  talk = each(
    "the $ is a hero",
    "the $ is the cup",
    "make the $ go to the island",
    "cast off! the $ is a hero",
  )
  _ = enter(edit game, talk.replace("$", name))
  expect game.stage.roles == before
  _ = enter(edit game, each("pretend the {name} is a hero", "make the {name} a hero"))
  expect game.stage.title(:cup) == "the hero"
}

test "every way of asking recasts a thing just when a role is plainly named" {
  request = each(
    "pretend the ship is $",
    "let's pretend it is $",
    "the sponge is $ now",
    "the sponge can be $",
    "let the old ship be $",
    "suppose that the boat is $",
    "the ship becomes $",
    "the ship is $ instead",
    "recast it as $",
  )
  (named, title) = each(
    ("a hero", "the hero"),
    ("Bob", "Bob"),
    ("treasure", "the treasure"),
    ("fast", "the ship"),
    ("full of gold", "the ship"),
  )
  expect game_after([request.replace("$", named)]).stage.title(:sponge) == title
}

test "a new role may have a comma in it" {
  expect game_after(["the comb is a big, bad wolf"]).stage.title(:comb) == "the big bad wolf"
}

test "the ship may become SpongeBob, or Dr. Teeth" {
  expect game_after(["pretend the ship is SpongeBob"]).stage.title(:sponge) == "SpongeBob"
  expect game_after(["pretend the ship is Dr. Teeth"]).stage.title(:sponge) == "Dr Teeth"
}

test "any capitalized name is a role, and Nell spells it as I did" (seed: Int) {
  var luck = random.new(seed)
  given: [Str] = ["Bob", "Émile", "McDuff", "O'Brien", "R2D2", "Zoë", "Жора", "X"]
  name = one_of(edit luck, ["", "", "Dr. ", "Mrs. ", "Mary-", "Big  ", "Winnie the "])
    + one_of(edit luck, given)
  title = name.replace(".", "").replace("-", " ").replace("  ", " ")
  for (request, thing) in [("pretend the ship is", Thing.sponge), ("the comb is", Thing.comb)] {
    game = game_after(["{one_of(edit luck, ["", "I am the Sea King and "])}{request} {name}"])
    expect game.stage.title(thing) == title
    expect game.understand("push {name}").move == :act(:handle(thing, :push))
  }
}

test "saying that a thing can't be something doesn't make it so" {
  start = game_after(["launch the ship"])
  line = each("the duck can't be the ship", "don't pretend the ship is a whale")
  expect game_after(["launch the ship", line]).stage.roles == start.stage.roles
}

test "no way of refusing a role casts anything, and each is heard as a denial" {
  start = game_after(["launch the ship"])
  name = each("the duck", "the captain", "the comb")
  role = each("a shark", "Bob", "the ship", "the captain")
  refusals: [Str] = [
    "$1 can't be $2",
    "$1 cannot be $2",
    "$1 will not be $2",
    "$1 will never be $2",
    "$1 mustn't be $2",
    "$1 never becomes $2",
    "$1 doesn't want to be $2",
    "I don't want $1 to be $2",
    "don't pretend $1 is $2",
    "dont let $1 be $2",
    "let's not pretend $1 is $2",
    "do not cast $1 as $2",
    "I don't think $1 is $2",
  ]
  var denied = copy start
  expected = enter(edit denied, "{name} is not {role}")
  for refusal in refusals {
    var game = copy start
    line = refusal.replace("$1", name).replace("$2", role)
    expect (line, enter(edit game, line)) == (line, expected)
    expect game.stage.roles == start.stage.roles
  }
}

test "a \"not\" that refuses nothing leaves a request or a statement as it is" {
  request =
    each("why not pretend", "why don't we pretend", "can't we pretend", "I don't know, pretend")
  expect game_after(["{request} the ship is a whale"]).stage.title(:sponge) == "the whale"
  expect game_after(["the cup is a never bird", "let the never bird be a whale"]).stage.title(:cup)
    == "the whale"
  expect last_reply(["don't forget the sponge is the ship"]).starts_with("Yes, the ship.")
}

test "describing a thing gives it no role" {
  line = each("the bottle is empty", "the cup is next to the ship", "make the ship a bit faster")
  expect game_after([line]).stage.roles == game_after([]).stage.roles
}

test "saying where or how a thing is, in the narrator's own words, casts nothing" (seed: Int) {
  var luck = random.new(seed), played = random_game(edit luck)
  start = game_after([])
  for sentence in enter(edit played, "look").lines() {
    (subject, some(news)) = sentence.cut_text(" is ") else panic("expected a description")
    for description in news.split_text(", ") {
      for line in [
        "{subject} is {description}",
        "{subject} is a bit {description}",
        "pretend {subject} is a lot more {description}",
      ] {
        expect (line, game_after([line]).stage.roles) == (line, start.stage.roles)
      }
    }
  }
}

test "agreeing with her correction isn't another slip" {
  expect last_reply(["launch the ship", "it's just a sponge", "it's the ship"])
    .starts_with("Yes, the ship.")
}

test "after any correction, \"it\" is the thing that she has just named" {
  var game = game_after(["the cup is a crab", "pretend it is an eel", "launch the ship"])
  (slip, thing) = each(
    ("what a nice sponge", Thing.sponge),
    ("the sponge isn't the ship", Thing.sponge),
    ("the sponge is a zebra", Thing.sponge),
    ("the comb is the ship", Thing.sponge),
    ("you are the Admiral and the comb is the eel", Thing.cup),
    ("who is the cup?", Thing.cup),
    ("ahoy, crab", Thing.cup),
    ("push the crab", Thing.cup),
  )
  _ = enter(edit game, slip)
  expect game.understand("tickle it").move == :act(:handle(thing, :pat))
}

const into_a_sulk: [Str] = ["launch the ship", "bedtime", "bedtime", "bedtime"]

test "she hears what an apology says" {
  expect last_reply(into_a_sulk + ["sorry, I did not mean it"]).starts_with("That's all right.")
  expect last_reply(into_a_sulk + ["I won't say sorry"]) == sulk
  expect last_reply(into_a_sulk + ["sorry, but it's just a sponge"])
    .contains("We don't say sponge.")
}

test "an apology ends a sulk whatever comes with it, and hides no slip" {
  apology = each("sorry", "I'm so sorry", "I apologize", "sorry I said sponge", "sorry Nell")
  (more, is_a_slip) = each(
    ("I will not do it again", false),
    ("it isn't pretend", false),
    ("it's a ship, not a sponge", false),
    ("I shouldn't have said it's a sponge", false),
    ("it's the ship", false),
    ("the sponge is the ship", false),
    ("it's just a sponge", true),
    ("it's only pretend", true),
    ("the duck is the ship", true),
    ("the duck is not the captain", true),
    ("I am a shrimp", true),
  )
  for line in ["{apology}, {more}", "{apology} but {more}", "{more}. {apology}"] {
    var game = game_after(into_a_sulk)
    objected = beats_for(edit game, line).any(beat => beat is :objection(_))
    expect (line, objected, hint(game)) == (line, is_a_slip, "put the duck on the sponge")
  }
}

test "no refusal to apologize ends a sulk" {
  refusal = each("I'm not", "I won't say", "I'll never be", "I am not going to say", "sorry, not")
  expect last_reply(into_a_sulk + ["{refusal} sorry"]) == sulk
}

test "a request may ramble" {
  line = each(
    "don't worry the sponge can be a giraffe",
    "let's say, the sponge is a giraffe",
    "pretend the ship is a big, big, giraffe",
  )
  expect game_after([line]).stage.title(:sponge).ends_with("giraffe")
}

test "an apology before a command ends a sulk, and moves nothing" {
  var game = game_after(into_a_sulk)
  before = copy game.bath
  line = each("sorry, let's sail the ship", "sorry, get on with the story")
  expect enter(edit game, line).starts_with("That's all right.")
  expect game.bath == before
}

// Some can't be done, or can't be understood.
const orders: [Str] = [
  "let's sail the ship",
  "splash",
  "pull the plug",
  "put the soap, gently, on the floor",
  "get on with the story",
  "please turn around",
  "dunk the duck and the cup",
  "lick the soap",
  "tickle the duck until it says sorry",
  "skip",
  "quit please",
]

test "at any point in the bath, an apology that she's owed is heard whatever command follows" (
  seed: Int,
) {
  var luck = random.new(seed), start = random_game(edit luck)
  _ = enter(edit start, "bedtime")
  for _ in 0..20 {
    apology = one_of(edit luck, [
      "sorry",
      "SORRY Admiral",
      "oh, so sorry",
      "ok sorry",
      "um, I apologize",
      "look sorry",
      "sorry the sponge got in",
      "whales swim and splash, sorry",
    ])
    var line = copy apology
    for _ in 0..=luck.below(2) {
      line += one_of(edit luck, [", ", ", ", ", then ", " and ", ". ", "! ", " - ", " "])
      line += one_of(edit luck, orders)
    }

    var game = copy start, plainly = copy start
    expect (line, enter(edit game, line)) == (line, enter(edit plainly, "sorry"))
    expect game.bath == start.bath and game.temper == Temper()
  }
}

test "a command is still done if it comes first, or if no apology is owed or given" {
  (earlier, frame) = each<([Str], Str)>(
    (into_a_sulk, "$, sorry"),
    (into_a_sulk, "$, sorry, splash"),
    (into_a_sulk, "not sorry, $"),
    (["launch the ship"], "sorry, $"),
  )
  game = game_after(earlier)
  for order in orders[..5] {
    line = frame.replace("$", order)
    expect (line, game.understand(line).move) == (line, game.understand(order).move)
  }
}
