import random { Rng }
import ./playing {
  beats_for, opening_hedges, enter, follow_hints, game_after, hint, is_spoken, last_reply,
  maybe_interrupt, one_of, random_game, random_line, tricky_game, under_way,
}
import ./roles { Role }
import ./voice { Voice }
import ./wording
import ./words

test "when the sponge sinks, the ship is wrecked" {
  reply = last_reply(["sink the ship"])
  expect reply.contains("The sponge fills right up and sinks.\nSHIPWRECK! The ship hit a rock")
}

test "both worlds are kept" {
  expect last_reply(["sink the ship", "look"])
    .contains("The sponge is on the bottom, full of water.")
  expect last_reply(["sink the ship", "story"])
    .contains("The ship (the sponge) is down in the Deep, and leaking.")
}

test "without the beard, the player is a shrimp" {
  expect last_reply(["take off the beard"]).contains("You're a shrimp now.")
  expect last_reply(["take off the beard", "put it on"]).contains("You're the Sea King again!")
}

test "the tub goes the same way with the story as without it" (seed: Int) {
  var luck = random.new(seed), game = game_after([], seed), plain = Tub(seed)
  for _ in 0..80 {
    reading = game.understand(random_line(edit luck, game))
    told =
      game.play(reading).filter_map(beat => if beat is :real(report) { some(report) } else { none })
    outcome = if reading.move is :act(act) {
      plain.after(act)
    } else {
      Outcome { tub: plain, reports: [] }
    }

    plain = outcome.tub
    expect game.bath == plain and told == outcome.reports
  }
}

test "Nell speaks of each cast thing that changes, and of each change of role" (seed: Int) {
  var luck = random.new(seed), game = game_after([], seed), voice = Voice()
  for _ in 0..80 {
    before = copy game
    told = voice.tell(game.play(before.understand(random_line(edit luck, before))))
    heard =
      told.filter(each => each.speaker is :nell).map(each => each.text.lower_ascii()).join(" ")
    expect not heard.contains("$")
    for thing in Thing.all {
      was: Role? = before.stage.roles.get(thing)
      now: Role? = game.stage.roles.get(thing)
      has_changed = before.bath.state(thing) != game.bath.state(thing)
      if was is some(role) and (has_changed or was != now) { expect heard.contains(role.name) }
      if was != now {
        expect heard.contains(thing.name) and heard.contains(now?.name else "rest")
      }
    }
  }
}

fn expect_to_be_taken(edit game: Game, line: Str) {
  reading = game.understand(line)
  expect (line, reading.move) is (_, :act(_) | :speak(_, _))
  expect not game.play(reading).any(beat => beat is :objection(_) | :real(:refused(_, _)))
}

test "whatever the player has done, Nell's requests can be met and lead to the end" (seed: Int) {
  var luck = random.new(seed), game = game_after([], seed)
  for _ in 0..luck.below(150) { _ = enter(edit game, random_line(edit luck, game)) }
  for _ in 0..150 {
    expect_to_be_taken(edit game, hint(game))
    if game.is_over { break }
  }

  expect game.is_over and game.plot.memories.any(memory => memory.ends_with("got a medal"))
}

// What Nell would ask for, if nothing were holding up the tale.
fn request(take game: Game) -> Text? {
  game.plot.remind(edit game.stage, game.bath)
  [:nell(text)] = game.stage.pending else return none
  text
}

// The first sentence of her request, if it's for something that can be done at once.
fn order(game: Game) -> Text? {
  if is_spoken(hint(game)) or game.troubles.hold_up_the_tale() { return none }
  asked = try request(game)
  line = asked.cut_text(". ").0
  if game.understand(line).move is :act(:put(_, :on(carrier)))
      and not game.bath.place(carrier).is_steady() {
    return none
  }

  line
}

// Hints use real names, but a player is likelier to use hers.
test "a player who types her orders back, word for word, gets to the end" (seed: Int) {
  var luck = random.new(seed), game = tricky_game(edit luck)
  for _ in 0..150 {
    expect_to_be_taken(edit game, order(game) else hint(game))
    if game.is_over { break }
  }

  expect game.is_over and game.plot.memories.any(memory => memory.ends_with("got a medal"))
}

// If they didn't, the tests that start from a drawn bath would pass without trying much.
test "drawn baths reach every question and the last scene, in a rescue, a sulk, both and neither" {
  var luck = random.new(1), reached = Set<(Text, Bool, Bool)>()
  requests: [Str] = [
    "You can pick", "a really good one", "Say who it is", "secret password?", "Pull the plug",
  ]
  for _ in 0..1000 {
    game = random_game(edit luck)
    asked = request(game) else continue
    known = requests.first_where(each => asked.contains(each)) else continue
    _ = reached.add((known, game.troubles.hold_up_the_tale(), game.temper.is_sulking()))
    if reached.size == requests.size * 4 { break }
  }

  expect reached.size == requests.size * 4
}

const joints: [Str] = [", ", " and ", ", and ", " but ", ". ", "! ", "? ", "; "]

const right_statements: [Str] = [
  "the sponge is the ship",
  "the captain is the duck",
  "the sponge is a big, fine ship",
  "the duck is the captain now",
  "the soap is Sally",
  "I am the Sea King",
  "I am the great and mighty Sea King",
  "I'm not a shrimp",
  "you are the Admiral",
  "the duck isn't the ship",
]

const new_roles: [Str] = ["the comb is a big, bad wolf", "the cup is a whale", "the bottle is Bob"]

const harmless_words: [Str] = [
  "Admiral",
  "hear me roar",
  "of course",
  "not the captain",
  "now let's go",
  "the captain is safe",
  "the ship is a beauty",
  "I am ready",
]

const slips: [Str] = [
  "the duck is the ship",
  "the washcloth is the captain",
  "the sponge is a castle",
  "I am a shrimp",
  "the duck is not the captain",
  "who is the duck",
  "it's only pretend",
  "time for bed",
  "what a nice sponge",
  "hello Nell",
]

// Nell's answer, without any request that she goes on to make.
fn answer(take game: Game, line: Str) -> List<Beat> {
  :speak(said, _) = game.understand(line).move else panic("expected speech")
  game.hear(said, true)
  game.stage.pending
}

test "after a right statement, each part gets the answer that it would alone" (seed: Int) {
  var luck = random.new(seed)
  game = game_after(["launch the ship", "the soap is Sally"])
  for _ in 0..20 {
    var line = one_of(edit luck, right_statements)
    var answers = answer(game, line), first_slip: Text? = none
    for new_role in new_roles[..=luck.below(new_roles.size)] {
      part: Text = match luck.below(5) {
        0 => one_of(edit luck, right_statements)
        1 => new_role
        2 => one_of(edit luck, slips)
        else => one_of(edit luck, harmless_words)
      }

      line += one_of(edit luck, joints) + part
      if slips.has(part) and first_slip is none { first_slip = part }
      if not harmless_words.has(part) { answers += answer(game, part) }
    }

    expected = if first_slip is some(slip) { answer(game, slip) } else { answers }
    expect (line, answer(game, line)) == (line, expected)
  }
}

// Fills in $thing and $role for something that's cast, $other with another's role, and $me and
// $not_me with what the player is and isn't.
fn about_the_cast(edit luck: Rng, game: Game, templates: [Str]) -> Text {
  var cast = game.stage.roles.keys()
  luck.shuffle(edit cast)
  wording.fill(one_of(edit luck, templates), [
    ("$thing", cast[0].name),
    ("$role", game.stage.title(cast[0])),
    ("$other", game.stage.title(cast[1])),
    ("$me", if game.bath.has_beard() { "the Sea King" } else { "a shrimp" }),
    ("$not_me", if game.bath.has_beard() { "a shrimp" } else { "the Sea King" }),
  ])
}

const always_right: [Str] = [
  "the $thing is $role",
  "$role is the $thing",
  "the $thing is $role now",
  "the $thing isn't $other",
  "I am $me",
  "I'm not $not_me",
  "you are the Admiral",
]

const always_harmless: [Str] = [
  "Admiral", "hear me roar", "of course", "now let's go", "$role is safe", "$role is a beauty",
  "I am ready",
]

const always_wrong: [Str] = [
  "the $thing is $other",
  "the $thing is a zebra",
  "the $thing is not $role",
  "who is the $thing",
  "I am $not_me",
  "it's only pretend",
  "time for bed",
  "hello Nell",
]

fn objections_in(told: [Beat]) -> List<Beat> { told.filter(beat => beat is :objection(_)) }

test "at any point in the bath, she objects to a slip and not to a right statement" (seed: Int) {
  var luck = random.new(seed)
  game = tricky_game(edit luck)
  for _ in 0..20 {
    right = about_the_cast(edit luck, game, always_right)
    slip = about_the_cast(edit luck, game, always_wrong)
    expect (right, objections_in(answer(game, right))) is (_, [])
    expect (slip, objections_in(answer(game, slip))) is (_, [_])
  }
}

test "at any point in the bath, a right statement neither hides a slip nor makes one" (seed: Int) {
  var luck = random.new(seed)
  game = tricky_game(edit luck)
  for _ in 0..20 {
    var line = about_the_cast(edit luck, game, always_right), expected = List<Beat>()
    for _ in 0..=luck.below(3) {
      kind = luck.below(3)
      part = about_the_cast(edit luck, game, [always_wrong, always_right, always_harmless][kind])
      line += one_of(edit luck, joints) + part
      if kind == 0 and expected.is_empty() { expected = objections_in(answer(game, part)) }
    }

    told = answer(game, line)
    expect (line, objections_in(told)) == (line, expected)
    expect (line, told.filter(beat => beat is :casting(_))) is (_, [])
  }
}

test "harmless words after a right statement aren't an answer to any of Nell's questions" {
  var game = game_after([])
  while not game.is_over {
    for words in harmless_words {
      expect answer(game, "you are the Admiral, {words}") == answer(game, "you are the Admiral")
    }

    _ = enter(edit game, hint(game))
  }
}

test "two commands don't become a third" {
  expect last_reply(["put the soap in the sea and push the ship"])
    == "The soap goes straight to the bottom.\n(One thing at a time.)"
  expect last_reply(["dunk the duck and the cup"])
    == "(Do you mean the duck or the cup? One at a time.)"
}

const greetings: [Str] = ["aye", "hello", "Hi", "AHOY", "sorry", "what", "why"]

fn random_small_talk(edit luck: Rng) -> Text {
  small_talk = greetings + opening_hedges + ["please", "Admiral"]
  var line = ""
  for _ in 0..=luck.below(4) {
    line += one_of(edit luck, small_talk) + one_of(edit luck, [" ", ", ", "? ", "... "])
  }

  line
}

fn random_sentence(edit luck: Rng) -> Text {
  opening = one_of(edit luck, [
    "the captain is", "the ship will be", "the sea isn't", "I'm", "whales are", "we're", "be",
    "what is", "there is", "they're", "let the sea be", "it is", "this is", "that's",
  ])
  ending = one_of(edit luck, ["safe", "not sure why", "king of the sea", "Bob", "a whale", "soggy"])
  one_of(edit luck, ["", "say "]) + opening + " " + ending
}

test "no small talk names the friend, or closes her question" (seed: Int) {
  var luck = random.new(seed), game = game_after(under_way)
  before = copy game.stage.roles
  for _ in 0..20 {
    line = one_of(edit luck, ["", "say "]) + random_small_talk(edit luck)
    _ = enter(edit game, line)
    expect (line, game.stage.roles) == (line, before)
  }

  expect enter(edit game, "giraffe").starts_with("YES. The bottle is the giraffe.")
}

// It says something of "it", but names no role.
fn random_comment(edit luck: Rng) -> Text {
  opening = one_of(edit luck, ["", "", "say ", "um, ", "I think ", "now ", "oh, ", "I suppose "])
  subject = one_of(edit luck, ["it", "It", "this", "This", "that", "this one", "all this"])
  verb = one_of(edit luck, [" is", " is", " is really", " isn't", " will be", " was", " sounds"])
  comment = one_of(edit luck, ["fun", "okay", "hard", "lots of fun", "silly", "up to me", "GREAT"])
  ending = one_of(edit luck, ["", "!", " now", ", Admiral", ", isn't it?", " and it is easy"])
  line = opening + subject + verb + " " + comment + ending
  if luck.below(2) == 0 { line } else { line.replace("t is ", "t's ") }
}

test "no comment on \"it\", \"this\" or \"that\" names the friend" (seed: Int) {
  var luck = random.new(seed), start = game_after(under_way)
  if each(false, true) { maybe_interrupt(edit luck, edit start) }
  for _ in 0..20 {
    var game = copy start
    line = random_comment(edit luck)
    _ = enter(edit game, line)
    expect (line, game.stage.roles, request(game)) == (line, start.stage.roles, request(start))
  }
}

test "while she asks for the friend, talk is answered as at any other time" (seed: Int) {
  var luck = random.new(seed)
  asking = game_after(under_way)
  not_asking = game_after(["launch the ship", "tickle the bottle"])
  for _ in 0..20 {
    small_talk = [
      one_of(edit luck, greetings),
      random_small_talk(edit luck),
      one_of(edit luck, greetings),
    ]
    for line in [small_talk.join(" "), random_sentence(edit luck)] {
      expect (line, answer(asking, line)) == (line, answer(not_asking, line))
    }
  }
}

test "a slip or a new role gets the same answer whatever harmless words follow it" {
  game = game_after(["launch the ship"])
  statement = each(
    new_roles + [
      "the duck is the ship",
      "the washcloth is the captain",
      "the sponge is a zebra",
      "I am a shrimp",
      "the duck is not the captain",
      "pretend the ship is a giraffe",
      "pretend the cup is the ship",
      "the comb is a gold and silver crown",
      "the cup is some fish and chips",
    ]
  )
  alone = answer(game, statement)
  for words in harmless_words + ["okay?", "please", "if you like", "aye aye Admiral"] {
    for joint in [", ", " and ", ", and ", " but ", ". "] {
      line = statement + joint + words
      expect (line, answer(game, line)) == (line, alone)
    }
  }

  for words in ["right?", "hooray", "captain"] {
    expect (words, answer(game, "{statement}, {words}")) == (words, alone)
  }

  right = "you are the Admiral"
  expect answer(game, "{right}, {statement}").last_items(alone.size) == alone
}

test "at any point in the bath, talk before a statement is judged apart from it" (seed: Int) {
  var luck = random.new(seed)
  game = tricky_game(edit luck)
  for _ in 0..20 {
    is_harmless = luck.below(3) > 0
    talk = about_the_cast(
      edit luck,
      game,
      if is_harmless {
        always_harmless + ["let me see", "if you ask me"]
      } else {
        ["it's only pretend", "time for bed", "hello Nell"]
      },
    )
    statement = about_the_cast(edit luck, game, always_right + always_wrong[..5])
    line = talk + one_of(edit luck, [", ", " and ", ", and ", " but ", ". ", "! "]) + statement
    told = answer(game, line)
    expected = objections_in(answer(game, if is_harmless { statement } else { talk }))
    expect (line, objections_in(told)) == (line, expected)
    expect (line, told.filter(beat => beat is :casting(_))) is (_, [])
  }
}

test "at any point in the bath, a few more words don't change who a statement says is who" (
  seed: Int,
) {
  var luck = random.new(seed)
  game = tricky_game(edit luck)
  for _ in 0..20 {
    statement = about_the_cast(edit luck, game, [
      "the $thing is $role",
      "the $thing is not $role",
      "the $thing is a zebra",
      "I am $me",
      "I'm not $me",
      "I am $not_me",
      "I'm not $not_me",
      "you are the Admiral",
      "you aren't the Admiral",
    ])
    line = statement + " " + one_of(edit luck, [
      "because you said so",
      "because I am ready",
      "today",
      "too",
      "at all",
      "any more",
      "Admiral",
      "for ever",
      "so there",
    ])
    expect (line, objections_in(answer(game, line)))
      == (line, objections_in(answer(game, statement)))
  }
}

test "at any point in the bath, a right role doesn't excuse calling it pretend" (seed: Int) {
  var luck = random.new(seed)
  game = random_game(edit luck)
  for _ in 0..10 {
    statement = about_the_cast(edit luck, game, [
      "the $thing is only $role",
      "I am only $me",
      "you are only the Admiral",
    ])
    spoiler = "only a " + one_of(edit luck, ["pretend", "toy", "fake", "plastic"])
    line = statement.replace("only a", spoiler).replace("only the", spoiler)
    expect (line, objections_in(answer(game, line))) is (_, [:objection(:only_pretend)])
  }
}

test "I'm the Sea King just when Nell last said so" (seed: Int) {
  var luck = random.new(seed), game = game_after([], seed), is_king = true
  for _ in 0..80 {
    line = random_line(edit luck, game)
    for beat in beats_for(edit game, line).filter(each => each is :crowned | :dethroned) {
      expect is_king == (beat is :dethroned)
      is_king = not is_king
    }

    expect is_king == game.bath.has_beard()
  }
}

fn is_dropped(reply: Str) -> Bool { reply.starts_with("All right. That bit was boring anyway.") }

test "at any point in the bath, a skip moves nothing, and a refused one changes nothing" (
  seed: Int,
) {
  var luck = random.new(seed), game = tricky_game(edit luck)
  for _ in 0..40 {
    before = copy game
    reply = enter(edit game, "skip")
    expect game.bath == before.bath and game.temper == before.temper
    match hint(before) {
      _ if before.temper.is_sulking() =>
        expect reply == "There's no more story until you say sorry."
      _ if before.troubles.hold_up_the_tale() => expect reply == "Not NOW. This is an EMERGENCY."
      "pull the plug" | "wait" => expect reply == "We can't skip THAT."
      else => expect is_dropped(reply)
    }

    if not is_dropped(reply) {
      expect game.plot == before.plot and game.troubles == before.troubles
      expect game.stage.roles == before.stage.roles and game.last_named == before.last_named
      expect game.moves_since_asking == before.moves_since_asking
    }

    _ = enter(edit game, random_line(edit luck, game))
  }
}

test "whatever was skipped, Nell's requests can be met and lead to the end" (seed: Int) {
  var luck = random.new(seed), game = game_after([], seed)
  for _ in 0..luck.below(80) {
    _ = enter(edit game, if luck.below(4) == 0 { "skip" } else { random_line(edit luck, game) })
  }

  for _ in 0..150 {
    expect_to_be_taken(edit game, hint(game))
    if game.is_over { break }
  }

  expect game.is_over and request(game) is none
}

test "a player who skips some of her orders, and types the rest back, gets to the end" (seed: Int) {
  var luck = random.new(seed), game = tricky_game(edit luck)
  for _ in 0..150 {
    if luck.below(3) == 0 { _ = enter(edit game, "skip") }
    expect_to_be_taken(edit game, order(game) else hint(game))
    if game.is_over { break }
  }

  expect game.is_over and request(game) is none
}

// For each bit that she may retell, some words of her request, and some of the retelling.
const retold_bits: [(Str, Str)] = [
  ("in the sea, S", "went to sea"),
  ("You can pick", "made friends"),
  ("Make a storm", "with a storm"),
  ("on the ship!", "were rich"),
  ("Pour water on", "melted on the inside"),
  ("Faster than a lobster", "escaped from the lobsters"),
  ("That's the signal", "had a birthday"),
  ("home, S", "we came home"),
  ("call out who", "got a medal"),
]

test "she retells just the bits that weren't skipped" (seed: Int) {
  var luck = random.new(seed), game = game_after([], seed), skipped = "", reply = ""
  for _ in 0..200 {
    asked = request(game) else ""
    reply = enter(edit game, if luck.below(3) == 0 { "skip" } else { hint(game) })
    if is_dropped(reply) { skipped += asked }
    if game.is_over { break }
  }

  expect game.is_over
  for (asking, memory) in retold_bits {
    expect (memory, reply.contains(memory)) == (memory, not skipped.contains(asking))
  }
}

// Whether the text has the thing's real name, or a word of its role.
fn mentions(text: Str, game: Game, thing: Thing) -> Bool {
  said = Set.of(words.split(text))
  said.has(thing.name) or said.has_any(names.key_words(game.stage.title(thing)))
}

test "\"it\" only comes to mean a thing that's in my line or in the reply" (seed: Int) {
  var luck = random.new(seed), game = game_after([], seed)
  for _ in 0..120 {
    before = copy game
    line: Text = match luck.below(6) {
      0 => "skip"
      1 => "tickle the {Thing.all[luck.below(Thing.all.size)]}"
      2 => "wait"
      else => random_line(edit luck, game)
    }

    // An answer is about the thing in her question.
    question = if before.plot.is_asking_about_a_thing() { request(before) else "" } else { "" }
    heard = "{question} {line} {enter(edit game, line)}"
    if game.last_named is some(thing) and before.last_named != thing {
      is_named = mentions(heard, before, thing) or mentions(heard, game, thing)
      expect (heard, thing, is_named) is (_, _, true)
    }
  }
}

test "a reminder takes \"it\" away from what I touched just if it names something" {
  var game = game_after([])
  while not game.is_over {
    asked = request(game)
    var idle = copy game
    for _ in 0..moves_between_reminders {
      reply = enter(edit idle, "tickle the comb")
      if asked is some(text) and reply.ends_with(wording.capitalize_sentences(text)) {
        first = words.split(text).first_where(word => Thing.all.any(it => mentions(word, idle, it)))
        match idle.last_named {
          _ if text.contains("plug") => expect idle.last_named is none
          some(thing) if first is some(word) => expect mentions(word, idle, thing)
          else => expect (text, idle.last_named) is (_, some(:comb))
        }
      }
    }

    _ = enter(edit game, hint(game))
  }
}
