import random { Rng }
import ./beats { Beat }
import ./game { Game, answer }
import ./playing {
  enter, follow_hints, game_after, hint, last_reply, one_of, random_game, tricky_game,
}
import ./wording

// The line's parts, with a bar between them.
fn divided(line: Str) -> Text {
  stage = game_after(["launch the ship"]).stage
  context = Context { stage, last_named: :duck, has_beard: true }
  parts = divide(context, speech.read(context, line))
  parts.map(part => part.line).join(" | ")
}

test "a role may run on over a comma or an \"and\"" {
  line = each(
    "the comb is a gold and silver crown",
    "the comb is... a shark",
    "the comb is Dr. Teeth",
    "the captain is a big, bad wolf",
    "yes, the sponge is a big, fine ship",
  )
  expected = line.replace("yes, ", "yes | ")
  expect divided(line) == expected
  expect divided("{line} and the cup is a whale") == "{expected} | the cup is a whale"
}

test "after a right statement, a new role doesn't swallow a slip" {
  expect divided("I am the Sea King, the comb is a big, fat bully, time for bed")
    == "I am the Sea King | the comb is a big, fat bully | time for bed"
}

test "a part doesn't end inside a role's name" {
  line = "you are the Admiral, the fish and chips is the cup"
  expect last_reply(["the cup is some fish and chips", line]).contains("Yes, the fish and chips.")
}

test "harmless words don't turn a slip into a request" {
  expect last_reply(["you are the Admiral, the sponge is a zebra, now let's go"])
    .starts_with("NO. The sponge is the ship.")
}

test "talk stays whole, and isn't made wrong by the words after it" {
  line =
    each("ahoy, and avast", "I am ready, Admiral", "the captain is a hero and the ship is safe")
  expect divided(line) == line
  expect not last_reply(["launch the ship", line]).contains("NO.")
}

test "\"it\" means the thing that the part before was about" {
  expect last_reply(["launch the ship", "the sponge is the ship and it is not the captain"])
    == "Yes, the ship. Good remembering. Of course it isn't. That would be silly."
}

test "a part can't undo a role that the same line has just given" {
  var game = game_after([])
  clash = each("the cup is a shark", "the comb is a whale")
  expect enter(edit game, "the comb is a shark and {clash}").contains("too muddling")
  expect game.stage.title(:comb) == "the shark" and not game.stage.roles.has(:cup)
}

test "a part may answer Nell's question, unless another is wrong" {
  var game = game_after([])
  _ = follow_hints(edit game, until: "Say who it is!")
  expect enter(edit game, "you are the Admiral and the duck is the penguin")
    .starts_with("NO. The BOTTLE is the penguin.")
  expect enter(edit game, "the bottle is the penguin, Admiral").starts_with("Yes, the penguin!")
  _ = follow_hints(edit game, until: "What's the secret password?")
  expect enter(edit game, "you are the Admiral and the password is king shrimp")
    .contains("You may come in.")
}

test "a password still works once it has come to read as statements" {
  var game = game_after([])
  password = "the whale is a whale and the dragon is a whale"
  _ = follow_hints(edit game, until: "Say a really good one.")
  _ = enter(edit game, password)
  _ = follow_hints(edit game, until: "What's the secret password?")
  expect enter(edit game, password).contains("You may come in.")
}

test "a role that the same line has just given can be talked about" {
  talk = each("it is hungry", "it is a bully now", "the shark is hungry")
  expect last_reply(["the comb is a shark and {talk}"]) == last_reply(["the comb is a shark"])
}

test "the words after a line's first statement don't change what it says" {
  slip = each(
    "the duck is the ship, let's go!",
    "the duck is the ship, not the kraken",
    "the duck is the ship and the captain",
    "the comb is the ship, Admiral",
  )
  expect last_reply(["launch the ship", slip]).starts_with("NO. The SPONGE is the ship.")
  expect game_after(["the comb is a shark, not a whale"]).stage.title(:comb) == "the shark"
  expect game_after(["pretend the ship is a whale, okay?"]).stage.title(:sponge) == "the whale"
}

test "talk before a statement neither hides a slip nor makes one" {
  (line, reply) = each(
    ("the captain is safe and the sponge is the ship", "Yes, the ship."),
    ("ahoy captain, the sponge is the ship", "Yes, the ship."),
    ("Admiral. the ship is the sponge", "Yes, the ship."),
    ("Admiral, who is the sponge?", "You FORGOT?"),
    ("the ship is fast and I am a shrimp", "NO. You're the SEA KING."),
    ("time for bed, the sponge is the ship", "NO. We don't have that here."),
    ("let me see, the duck is the ship", "NO. The SPONGE is the ship."),
  )
  expect last_reply(["launch the ship", line]).starts_with(reply)
}

test "a statement keeps the words that lead up to it" {
  line = each(
    "now, the duck is a shark",
    "ok, let's pretend: the ship is a whale",
    "pretend, just for today, the ship is a whale",
    "let the big, old ship be a whale",
    "the comb, it's a shark",
    "the duck and the comb are the crew",
    "oh no, that's a shame",
    "the sea is rough, that's a shame",
  )
  expect divided(line) == line
}

const joints: [Str] = [", ", " and ", ", and ", " but ", ". ", "! ", "? ", "; "]

const right_statements: [Str] = [
  "the sponge is the ship",
  "the captain is the duck",
  "the sponge is a big, fine ship",
  "the duck is the captain now",
  "the soap is Sally",
  "I am the Sea King",
  "I am the great and mighty Sea King",
  "I'm not a shrimp",
  "you are the Admiral",
  "the duck isn't the ship",
]

const new_roles: [Str] = ["the comb is a big, bad wolf", "the cup is a whale", "the bottle is Bob"]

const harmless_words: [Str] = [
  "Admiral",
  "hear me roar",
  "of course",
  "not the captain",
  "now let's go",
  "the captain is safe",
  "the ship is a beauty",
  "I am ready",
]

const slips: [Str] = [
  "the duck is the ship",
  "the washcloth is the captain",
  "the sponge is a castle",
  "I am a shrimp",
  "the duck is not the captain",
  "who is the duck",
  "it's only pretend",
  "time for bed",
  "what a nice sponge",
  "hello Nell",
]

test "after a right statement, each part gets the answer that it would alone" (seed: Int) {
  var luck = random.new(seed)
  game = game_after(["launch the ship", "the soap is Sally"])
  for _ in 0..20 {
    var line = one_of(edit luck, right_statements)
    var answers = answer(game, line), first_slip: Text? = none
    for new_role in new_roles[..=luck.below(new_roles.size)] {
      part: Text = match luck.below(5) {
        0 => one_of(edit luck, right_statements)
        1 => new_role
        2 => one_of(edit luck, slips)
        else => one_of(edit luck, harmless_words)
      }

      line += one_of(edit luck, joints) + part
      if slips.has(part) and first_slip is none { first_slip = part }
      if not harmless_words.has(part) { answers += answer(game, part) }
    }

    expected = if first_slip is some(slip) { answer(game, slip) } else { answers }
    expect (line, answer(game, line)) == (line, expected)
  }
}

test "a slip or a new role gets the same answer whatever harmless words follow it" {
  game = game_after(["launch the ship"])
  statement = each(
    new_roles + [
      "the duck is the ship",
      "the washcloth is the captain",
      "the sponge is a zebra",
      "I am a shrimp",
      "the duck is not the captain",
      "pretend the ship is a giraffe",
      "pretend the cup is the ship",
      "the comb is a gold and silver crown",
      "the cup is some fish and chips",
    ]
  )
  alone = answer(game, statement)
  for words in harmless_words + ["okay?", "please", "if you like", "aye aye Admiral"] {
    for joint in [", ", " and ", ", and ", " but ", ". "] {
      line = statement + joint + words
      expect (line, answer(game, line)) == (line, alone)
    }
  }

  for words in ["right?", "hooray", "captain"] {
    expect (words, answer(game, "{statement}, {words}")) == (words, alone)
  }

  right = "you are the Admiral"
  expect answer(game, "{right}, {statement}").last_items(alone.size) == alone
}

test "harmless words after a right statement aren't an answer to any of Nell's questions" {
  var game = game_after([])
  while not game.is_over {
    for words in harmless_words {
      expect answer(game, "you are the Admiral, {words}") == answer(game, "you are the Admiral")
    }

    _ = enter(edit game, hint(game))
  }
}

// Fills in $thing and $role for something that's cast, $other with another's role, and $me and
// $not_me with what the player is and isn't.
fn about_the_cast(edit luck: Rng, game: Game, templates: [Str]) -> Text {
  var cast = game.stage.roles.keys()
  luck.shuffle(edit cast)
  wording.fill(one_of(edit luck, templates), [
    ("$thing", cast[0].name),
    ("$role", game.stage.title(cast[0])),
    ("$other", game.stage.title(cast[1])),
    ("$me", if game.bath.has_beard() { "the Sea King" } else { "a shrimp" }),
    ("$not_me", if game.bath.has_beard() { "a shrimp" } else { "the Sea King" }),
  ])
}

const always_right: [Str] = [
  "the $thing is $role",
  "$role is the $thing",
  "the $thing is $role now",
  "the $thing isn't $other",
  "I am $me",
  "I'm not $not_me",
  "you are the Admiral",
]

const always_harmless: [Str] = [
  "Admiral", "hear me roar", "of course", "now let's go", "$role is safe", "$role is a beauty",
  "I am ready",
]

const always_wrong: [Str] = [
  "the $thing is $other",
  "the $thing is a zebra",
  "the $thing is not $role",
  "who is the $thing",
  "I am $not_me",
  "it's only pretend",
  "time for bed",
  "hello Nell",
]

fn objections_in(told: [Beat]) -> List<Beat> { told.filter(beat => beat is :objection(_)) }

test "at any point in the bath, she objects to a slip and not to a right statement" (seed: Int) {
  var luck = random.new(seed)
  game = tricky_game(edit luck)
  for _ in 0..20 {
    right = about_the_cast(edit luck, game, always_right)
    slip = about_the_cast(edit luck, game, always_wrong)
    expect (right, objections_in(answer(game, right))) is (_, [])
    expect (slip, objections_in(answer(game, slip))) is (_, [_])
  }
}

test "at any point in the bath, a right statement neither hides a slip nor makes one" (seed: Int) {
  var luck = random.new(seed)
  game = tricky_game(edit luck)
  for _ in 0..20 {
    var line = about_the_cast(edit luck, game, always_right), expected = List<Beat>()
    for _ in 0..=luck.below(3) {
      kind = luck.below(3)
      part = about_the_cast(edit luck, game, [always_wrong, always_right, always_harmless][kind])
      line += one_of(edit luck, joints) + part
      if kind == 0 and expected.is_empty() { expected = objections_in(answer(game, part)) }
    }

    told = answer(game, line)
    expect (line, objections_in(told)) == (line, expected)
    expect (line, told.filter(beat => beat is :casting(_))) is (_, [])
  }
}

test "at any point in the bath, talk before a statement is judged apart from it" (seed: Int) {
  var luck = random.new(seed)
  game = tricky_game(edit luck)
  for _ in 0..20 {
    is_harmless = luck.below(3) > 0
    talk = about_the_cast(
      edit luck,
      game,
      if is_harmless {
        always_harmless + ["let me see", "if you ask me"]
      } else {
        ["it's only pretend", "time for bed", "hello Nell"]
      },
    )
    statement = about_the_cast(edit luck, game, always_right + always_wrong[..5])
    line = talk + one_of(edit luck, [", ", " and ", ", and ", " but ", ". ", "! "]) + statement
    told = answer(game, line)
    expected = objections_in(answer(game, if is_harmless { statement } else { talk }))
    expect (line, objections_in(told)) == (line, expected)
    expect (line, told.filter(beat => beat is :casting(_))) is (_, [])
  }
}

test "at any point in the bath, a few more words don't change who a statement says is who" (
  seed: Int,
) {
  var luck = random.new(seed)
  game = tricky_game(edit luck)
  for _ in 0..20 {
    statement = about_the_cast(edit luck, game, [
      "the $thing is $role",
      "the $thing is not $role",
      "the $thing is a zebra",
      "I am $me",
      "I'm not $me",
      "I am $not_me",
      "I'm not $not_me",
      "you are the Admiral",
      "you aren't the Admiral",
    ])
    line = statement + " " + one_of(edit luck, [
      "because you said so",
      "because I am ready",
      "today",
      "too",
      "at all",
      "any more",
      "Admiral",
      "for ever",
      "so there",
    ])
    expect (line, objections_in(answer(game, line)))
      == (line, objections_in(answer(game, statement)))
  }
}

test "at any point in the bath, a right role doesn't excuse calling it pretend" (seed: Int) {
  var luck = random.new(seed)
  game = random_game(edit luck)
  for _ in 0..10 {
    statement = about_the_cast(edit luck, game, [
      "the $thing is only $role",
      "I am only $me",
      "you are only the Admiral",
    ])
    spoiler = "only a " + one_of(edit luck, ["pretend", "toy", "fake", "plastic"])
    line = statement.replace("only a", spoiler).replace("only the", spoiler)
    expect (line, objections_in(answer(game, line))) is (_, [:objection(:only_pretend)])
  }
}
