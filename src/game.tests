import random { Rng }
import ./playing {
  beats_for, opening_hedges, enter, follow_hints, game_after, hint, is_spoken, last_reply,
  maybe_interrupt, one_of, random_game, random_line, tricky_game, under_way,
}
import ./roles { Role }
import ./voice { Voice }
import ./wording
import ./words

test "when the sponge sinks, the ship is wrecked" {
  reply = last_reply(["sink the ship"])
  expect reply.contains("The sponge fills right up and sinks.\nSHIPWRECK! The ship hit a rock")
}

test "both worlds are kept" {
  expect last_reply(["sink the ship", "look"])
    .contains("The sponge is on the bottom, full of water.")
  expect last_reply(["sink the ship", "story"])
    .contains("The ship (the sponge) is down in the Deep, and leaking.")
}

test "without the beard, the player is a shrimp" {
  expect last_reply(["take off the beard"]).contains("You're a shrimp now.")
  expect last_reply(["take off the beard", "put it on"]).contains("You're the Sea King again!")
}

test "the tub goes the same way with the story as without it" (seed: Int) {
  var luck = random.new(seed), game = game_after([], seed), plain = Tub(seed)
  for _ in 0..80 {
    reading = game.understand(random_line(edit luck, game))
    told =
      game.play(reading).filter_map(beat => if beat is :real(report) { some(report) } else { none })
    outcome = if reading.move is :act(act) {
      plain.after(act)
    } else {
      Outcome { tub: plain, reports: [] }
    }

    plain = outcome.tub
    expect game.bath == plain and told == outcome.reports
  }
}

test "Nell speaks of each cast thing that changes, and of each change of role" (seed: Int) {
  var luck = random.new(seed), game = game_after([], seed), voice = Voice()
  for _ in 0..80 {
    before = copy game
    told = voice.tell(game.play(before.understand(random_line(edit luck, before))))
    heard =
      told.filter(each => each.speaker is :nell).map(each => each.text.lower_ascii()).join(" ")
    expect not heard.contains("$")
    for thing in Thing.all {
      was: Role? = before.stage.roles.get(thing)
      now: Role? = game.stage.roles.get(thing)
      has_changed = before.bath.state(thing) != game.bath.state(thing)
      if was is some(role) and (has_changed or was != now) { expect heard.contains(role.name) }
      if was != now {
        expect heard.contains(thing.name) and heard.contains(now?.name else "rest")
      }
    }
  }
}

fn expect_to_be_taken(edit game: Game, line: Str) {
  reading = game.understand(line)
  expect (line, reading.move) is (_, :act(_) | :speak(_, _))
  expect not game.play(reading).any(beat => beat is :objection(_) | :real(:refused(_, _)))
}

test "whatever the player has done, Nell's requests can be met and lead to the end" (seed: Int) {
  var luck = random.new(seed), game = game_after([], seed)
  for _ in 0..luck.below(150) { _ = enter(edit game, random_line(edit luck, game)) }
  for _ in 0..150 {
    expect_to_be_taken(edit game, hint(game))
    if game.is_over { break }
  }

  expect game.is_over and game.plot.memories.any(memory => memory.ends_with("got a medal"))
}

// What Nell would ask for, if nothing were holding up the tale.
pub fn request(take game: Game) -> Text? {
  game.plot.remind(edit game.stage, game.bath)
  [:nell(text)] = game.stage.pending else return none
  text
}

// Nell's answer, without any request that she goes on to make.
pub fn answer(take game: Game, line: Str) -> List<Beat> {
  :speak(said, _) = game.understand(line).move else panic("expected speech")
  game.hear(said, true)
  game.stage.pending
}

// The first sentence of her request, if it's for something that can be done at once.
fn order(game: Game) -> Text? {
  if is_spoken(hint(game)) or game.troubles.hold_up_the_tale() { return none }
  asked = try request(game)
  line = asked.cut_text(". ").0
  if game.understand(line).move is :act(:put(_, :on(carrier)))
      and not game.bath.place(carrier).is_steady() {
    return none
  }

  line
}

// Hints use real names, but a player is likelier to use hers.
test "a player who types her orders back, word for word, gets to the end" (seed: Int) {
  var luck = random.new(seed), game = tricky_game(edit luck)
  for _ in 0..150 {
    expect_to_be_taken(edit game, order(game) else hint(game))
    if game.is_over { break }
  }

  expect game.is_over and game.plot.memories.any(memory => memory.ends_with("got a medal"))
}

// If they didn't, the tests that start from a drawn bath would pass without trying much.
test "drawn baths reach every question and the last scene, in a rescue, a sulk, both and neither" {
  var luck = random.new(1), reached = Set<(Text, Bool, Bool)>()
  requests: [Str] = [
    "You can pick", "a really good one", "Say who it is", "secret password?", "Pull the plug",
  ]
  for _ in 0..1000 {
    game = random_game(edit luck)
    asked = request(game) else continue
    known = requests.first_where(each => asked.contains(each)) else continue
    _ = reached.add((known, game.troubles.hold_up_the_tale(), game.temper.is_sulking()))
    if reached.size == requests.size * 4 { break }
  }

  expect reached.size == requests.size * 4
}

test "I'm the Sea King just when Nell last said so" (seed: Int) {
  var luck = random.new(seed), game = game_after([], seed), is_king = true
  for _ in 0..80 {
    line = random_line(edit luck, game)
    for beat in beats_for(edit game, line).filter(each => each is :crowned | :dethroned) {
      expect is_king == (beat is :dethroned)
      is_king = not is_king
    }

    expect is_king == game.bath.has_beard()
  }
}

fn is_dropped(reply: Str) -> Bool { reply.starts_with("All right. That bit was boring anyway.") }

test "at any point in the bath, a skip moves nothing, and a refused one changes nothing" (
  seed: Int,
) {
  var luck = random.new(seed), game = tricky_game(edit luck)
  for _ in 0..40 {
    before = copy game
    reply = enter(edit game, "skip")
    expect game.bath == before.bath and game.temper == before.temper
    match hint(before) {
      _ if before.temper.is_sulking() =>
        expect reply == "There's no more story until you say sorry."
      _ if before.troubles.hold_up_the_tale() => expect reply == "Not NOW. This is an EMERGENCY."
      "pull the plug" | "wait" => expect reply == "We can't skip THAT."
      else => expect is_dropped(reply)
    }

    if not is_dropped(reply) {
      expect game.plot == before.plot and game.troubles == before.troubles
      expect game.stage.roles == before.stage.roles and game.last_named == before.last_named
      expect game.moves_since_asking == before.moves_since_asking
    }

    _ = enter(edit game, random_line(edit luck, game))
  }
}

test "whatever was skipped, Nell's requests can be met and lead to the end" (seed: Int) {
  var luck = random.new(seed), game = game_after([], seed)
  for _ in 0..luck.below(80) {
    _ = enter(edit game, if luck.below(4) == 0 { "skip" } else { random_line(edit luck, game) })
  }

  for _ in 0..150 {
    expect_to_be_taken(edit game, hint(game))
    if game.is_over { break }
  }

  expect game.is_over and request(game) is none
}

test "a player who skips some of her orders, and types the rest back, gets to the end" (seed: Int) {
  var luck = random.new(seed), game = tricky_game(edit luck)
  for _ in 0..150 {
    if luck.below(3) == 0 { _ = enter(edit game, "skip") }
    expect_to_be_taken(edit game, order(game) else hint(game))
    if game.is_over { break }
  }

  expect game.is_over and request(game) is none
}

// For each bit that she may retell, some words of her request, and some of the retelling.
const retold_bits: [(Str, Str)] = [
  ("in the sea, S", "went to sea"),
  ("You can pick", "made friends"),
  ("Make a storm", "with a storm"),
  ("on the ship!", "were rich"),
  ("Pour water on", "melted on the inside"),
  ("Faster than a lobster", "escaped from the lobsters"),
  ("That's the signal", "had a birthday"),
  ("home, S", "we came home"),
  ("call out who", "got a medal"),
]

test "she retells just the bits that weren't skipped" (seed: Int) {
  var luck = random.new(seed), game = game_after([], seed), skipped = "", reply = ""
  for _ in 0..200 {
    asked = request(game) else ""
    reply = enter(edit game, if luck.below(3) == 0 { "skip" } else { hint(game) })
    if is_dropped(reply) { skipped += asked }
    if game.is_over { break }
  }

  expect game.is_over
  for (asking, memory) in retold_bits {
    expect (memory, reply.contains(memory)) == (memory, not skipped.contains(asking))
  }
}

// Whether the text has the thing's real name, or a word of its role.
fn mentions(text: Str, game: Game, thing: Thing) -> Bool {
  said = Set.of(words.split(text))
  said.has(thing.name) or said.has_any(names.key_words(game.stage.title(thing)))
}

test "\"it\" only comes to mean a thing that's in my line or in the reply" (seed: Int) {
  var luck = random.new(seed), game = game_after([], seed)
  for _ in 0..120 {
    before = copy game
    line: Text = match luck.below(6) {
      0 => "skip"
      1 => "tickle the {Thing.all[luck.below(Thing.all.size)]}"
      2 => "wait"
      else => random_line(edit luck, game)
    }

    // An answer is about the thing in her question.
    question = if before.plot.is_asking_about_a_thing() { request(before) else "" } else { "" }
    heard = "{question} {line} {enter(edit game, line)}"
    if game.last_named is some(thing) and before.last_named != thing {
      is_named = mentions(heard, before, thing) or mentions(heard, game, thing)
      expect (heard, thing, is_named) is (_, _, true)
    }
  }
}

test "a reminder takes \"it\" away from what I touched just if it names something" {
  var game = game_after([])
  while not game.is_over {
    asked = request(game)
    var idle = copy game
    for _ in 0..moves_between_reminders {
      reply = enter(edit idle, "tickle the comb")
      if asked is some(text) and reply.ends_with(wording.capitalize_sentences(text)) {
        first = words.split(text).first_where(word => Thing.all.any(it => mentions(word, idle, it)))
        match idle.last_named {
          _ if text.contains("plug") => expect idle.last_named is none
          some(thing) if first is some(word) => expect mentions(word, idle, thing)
          else => expect (text, idle.last_named) is (_, some(:comb))
        }
      }
    }

    _ = enter(edit game, hint(game))
  }
}
