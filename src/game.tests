import random
import ./playing {
  beats_for, enter, game_after, hint, is_spoken, last_reply, random_game, random_line, tricky_game,
}
import ./roles { Role }
import ./voice { Voice }

test "when the sponge sinks, the ship is wrecked" {
  reply = last_reply(["sink the ship"])
  expect reply.contains("The sponge fills right up and sinks.\nSHIPWRECK! The ship hit a rock")
}

test "both worlds are kept" {
  expect last_reply(["sink the ship", "look"])
    .contains("The sponge is on the bottom, full of water.")
  expect last_reply(["sink the ship", "story"])
    .contains("The ship (the sponge) is down in the Deep, and leaking.")
}

test "without the beard, the player is a shrimp" {
  expect last_reply(["take off the beard"]).contains("You're a shrimp now.")
  expect last_reply(["take off the beard", "put it on"]).contains("You're the Sea King again!")
}

test "the tub goes the same way with the story as without it" (seed: Int) {
  var luck = random.new(seed), game = game_after([], seed), plain = Tub(seed)
  for _ in 0..80 {
    reading = game.understand(random_line(edit luck, game))
    told =
      game.play(reading).filter_map(beat => if beat is :real(report) { some(report) } else { none })
    outcome = if reading.move is :act(act) {
      plain.after(act)
    } else {
      Outcome { tub: plain, reports: [] }
    }

    plain = outcome.tub
    expect game.bath == plain and told == outcome.reports
  }
}

test "Nell speaks of each cast thing that changes, and of each change of role" (seed: Int) {
  var luck = random.new(seed), game = game_after([], seed), voice = Voice()
  for _ in 0..80 {
    before = copy game
    told = voice.tell(game.play(before.understand(random_line(edit luck, before))))
    heard =
      told.filter(each => each.speaker is :nell).map(each => each.text.lower_ascii()).join(" ")
    expect not heard.contains("$")
    for thing in Thing.all {
      was: Role? = before.stage.roles.get(thing)
      now: Role? = game.stage.roles.get(thing)
      has_changed = before.bath.state(thing) != game.bath.state(thing)
      if was is some(role) and (has_changed or was != now) { expect heard.contains(role.name) }
      if was != now {
        expect heard.contains(thing.name) and heard.contains(now?.name else "rest")
      }
    }
  }
}

test "whatever the player has done, Nell's requests can be met and lead to the end" (seed: Int) {
  var luck = random.new(seed), game = game_after([], seed)
  for _ in 0..luck.below(150) { _ = enter(edit game, random_line(edit luck, game)) }
  for _ in 0..150 {
    expect_to_be_taken(edit game, hint(game))
    if game.is_over { break }
  }

  expect game.is_over and game.plot.memories.any(memory => memory.ends_with("got a medal"))
}

// Hints use real names, but a player is likelier to use hers.
test "a player who types her orders back, word for word, gets to the end" (seed: Int) {
  var luck = random.new(seed), game = tricky_game(edit luck)
  for _ in 0..150 {
    expect_to_be_taken(edit game, order(game) else hint(game))
    if game.is_over { break }
  }

  expect game.is_over and game.plot.memories.any(memory => memory.ends_with("got a medal"))
}

// If they didn't, the tests that start from a drawn bath would pass without trying much.
test "drawn baths reach every question and the last scene, in a rescue, a sulk, both and neither" {
  var luck = random.new(1), reached = Set<(Text, Bool, Bool)>()
  requests: [Str] = [
    "You can pick", "a really good one", "Say who it is", "secret password?", "Pull the plug",
  ]
  for _ in 0..1000 {
    game = random_game(edit luck)
    asked = request(game) else continue
    known = requests.first_where(each => asked.contains(each)) else continue
    _ = reached.add((known, game.troubles.hold_up_the_tale(), game.temper.is_sulking()))
    if reached.size == requests.size * 4 { break }
  }

  expect reached.size == requests.size * 4
}

test "I'm the Sea King just when Nell last said so" (seed: Int) {
  var luck = random.new(seed), game = game_after([], seed), is_king = true
  for _ in 0..80 {
    line = random_line(edit luck, game)
    for beat in beats_for(edit game, line).filter(each => each is :crowned | :dethroned) {
      expect is_king == (beat is :dethroned)
      is_king = not is_king
    }

    expect is_king == game.bath.has_beard()
  }
}

// Other files' tests use the rest of this one, since only it can see inside a Game.

pub data Insides {
  plot: Plot,
  troubles: Troubles,
  temper: Temper,
  last_named: Thing?,
  moves_since_asking: Int,
}

pub fn insides(game: Game) -> Insides {
  Insides {
    plot: game.plot,
    troubles: game.troubles,
    temper: game.temper,
    last_named: game.last_named,
    moves_since_asking: game.moves_since_asking,
  }
}

pub const reminder_interval = moves_between_reminders

// What Nell would ask for, if nothing were holding up the tale.
pub fn request(take game: Game) -> Text? {
  game.plot.remind(edit game.stage, game.bath)
  [:nell(text)] = game.stage.pending else return none
  text
}

// Nell's answer, without any request that she goes on to make.
pub fn answer(take game: Game, line: Str) -> List<Beat> {
  :speak(said, _) = game.understand(line).move else panic("expected speech")
  game.hear(said, true)
  game.stage.pending
}

// The first sentence of her request, if it's for something that can be done at once.
pub fn order(game: Game) -> Text? {
  if is_spoken(hint(game)) or game.troubles.hold_up_the_tale() { return none }
  asked = try request(game)
  line = asked.cut_text(". ").0
  if game.understand(line).move is :act(:put(_, :on(carrier)))
      and not game.bath.place(carrier).is_steady() {
    return none
  }

  line
}

pub fn expect_to_be_taken(edit game: Game, line: Str) {
  reading = game.understand(line)
  expect (line, reading.move) is (_, :act(_) | :speak(_, _))
  expect not game.play(reading).any(beat => beat is :objection(_) | :real(:refused(_, _)))
}
