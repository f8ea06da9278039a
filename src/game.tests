import random
import ./playing { enter, follow_hints, game_after, hint, last_reply, random_line }
import ./roles { Role }
import ./voice { Voice }

test "when the sponge sinks, the ship is wrecked" {
  reply = last_reply(["sink the ship"])
  expect reply.contains("The sponge fills right up and sinks.\nSHIPWRECK! The ship hit a rock")
}

test "both worlds are kept" {
  expect last_reply(["sink the ship", "look"])
    .contains("The sponge is on the bottom, full of water.")
  expect last_reply(["sink the ship", "story"])
    .contains("The ship (the sponge) is down in the Deep, and leaking.")
}

test "without the beard, the player is a shrimp" {
  expect last_reply(["take off the beard"]).contains("You're a shrimp now.")
  expect last_reply(["take off the beard", "put it on"]).contains("You're the Sea King again!")
}

test "the tub goes the same way with the story as without it" (seed: Int) {
  var luck = random.new(seed), game = game_after([], seed), plain = Tub(seed)
  for _ in 0..80 {
    move = game.understand(random_line(edit luck, game))
    told =
      game.play(move).filter_map(beat => if beat is :real(report) { some(report) } else { none })
    outcome = if move is :act(act) { plain.after(act) } else { Outcome { tub: plain, reports: [] } }
    plain = outcome.tub
    expect game.bath == plain and told == outcome.reports
  }
}

test "Nell speaks of each cast thing that changes, and of each change of role" (seed: Int) {
  var luck = random.new(seed), game = game_after([], seed), voice = Voice()
  for _ in 0..80 {
    before = copy game
    told = voice.tell(game.play(before.understand(random_line(edit luck, before))))
    heard =
      told.filter(each => each.speaker is :nell).map(each => each.text.lower_ascii()).join(" ")
    expect not heard.contains("$")
    for thing in Thing.all {
      was: Role? = before.stage.roles.get(thing)
      now: Role? = game.stage.roles.get(thing)
      has_changed = before.bath.state(thing) != game.bath.state(thing)
      if was is some(role) and (has_changed or was != now) { expect heard.contains(role.name) }
      if was != now {
        expect heard.contains(thing.name) and heard.contains(now?.name else "rest")
      }
    }
  }
}

test "whatever the player has done, Nell's requests can be met and lead to the end" (seed: Int) {
  var luck = random.new(seed), game = game_after([], seed)
  for _ in 0..luck.below(150) { _ = enter(edit game, random_line(edit luck, game)) }
  for _ in 0..150 {
    move = game.understand(hint(game))
    expect move is :act(_) | :speak(_, _)
    expect not game.play(move).any(beat => beat is :objection(_) | :real(:refused(_, _)))
    if game.is_over { break }
  }

  expect game.is_over and game.plot.memories.any(memory => memory.ends_with("got a medal"))
}
