// Which thing "it" means.
import random
import ./game { Game, insides, reminder_interval, request }
import ./names
import ./playing { enter, follow_hints, game_after, hint, last_reply, random_line, under_way }
import ./things { Thing }
import ./wording
import ./words

test "while she's asking about a thing, it stays \"it\" after an objection" {
  expect last_reply(under_way + ["perhaps a sponge", "I think it's a crab, Admiral"])
    .starts_with("YES. The bottle is the crab.")
  var game = game_after([])
  _ = follow_hints(edit game, until: "Say who it is!")
  _ = enter(edit game, "a sponge")
  expect enter(edit game, "it's the penguin").starts_with("Yes, the penguin!")
}

test "\"it\" is still the friend when she asks for a password" {
  expect last_reply(under_way + ["a whale", "no, make it a shark"])
    .starts_with("OK. The bottle isn't the whale any more, it's the shark.")
}

test "after she asks for the plug, \"it\" is no thing" {
  var game = game_after([])
  _ = follow_hints(edit game, until: "Pull the plug")
  line = each("pull it", "sail it home and then good old ship", "pull it. Goodbye ship")
  expect enter(edit game, line) == "(Say which thing, as in: squeeze the duck.)"
}

// Whether the text has the thing's real name, or a word of its role.
fn mentions(text: Str, game: Game, thing: Thing) -> Bool {
  said = Set.of(words.split(text))
  said.has(thing.name) or said.has_any(names.key_words(game.stage.title(thing)))
}

test "\"it\" only comes to mean a thing that's in my line or in the reply" (seed: Int) {
  var luck = random.new(seed), game = game_after([], seed)
  for _ in 0..120 {
    before = copy game
    was = insides(before)
    line: Text = match luck.below(6) {
      0 => "skip"
      1 => "tickle the {Thing.all[luck.below(Thing.all.size)]}"
      2 => "wait"
      else => random_line(edit luck, game)
    }

    // An answer is about the thing in her question.
    question = if was.plot.is_asking_about_a_thing() { request(before) else "" } else { "" }
    heard = "{question} {line} {enter(edit game, line)}"
    if insides(game).last_named is some(thing) and was.last_named != thing {
      is_named = mentions(heard, before, thing) or mentions(heard, game, thing)
      expect (heard, thing, is_named) is (_, _, true)
    }
  }
}

test "a reminder takes \"it\" away from what I touched just if it names something" {
  var game = game_after([])
  while not game.is_over {
    asked = request(game)
    var idle = copy game
    for _ in 0..reminder_interval {
      reply = enter(edit idle, "tickle the comb")
      if asked is some(text) and reply.ends_with(wording.capitalize_sentences(text)) {
        first = words.split(text).first_where(word => Thing.all.any(it => mentions(word, idle, it)))
        meant = insides(idle).last_named
        match meant {
          _ if text.contains("plug") => expect meant is none
          some(thing) if first is some(word) => expect mentions(word, idle, thing)
          else => expect (text, meant) is (_, some(:comb))
        }
      }
    }

    _ = enter(edit game, hint(game))
  }
}
