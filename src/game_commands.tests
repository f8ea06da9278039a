import random { Rng }
import ./hedges { hedged }
import ./moves { Reading }
import ./playing { enter, game_after, hint, last_reply, one_of, random_game, under_way }

test "`skip` and `skip it` are read as `hint` is, wherever they come in a line" (seed: Int) {
  var luck = random.new(seed)
  game = random_game(edit luck)
  frames: [Str] = [
    "$",
    "$!",
    "now $",
    "$ quickly",
    "say $",
    "um, $",
    "$ please",
    "$, Admiral",
    "don't $",
    "$, then splash",
    "$ and $",
    "splash and $",
    "look, $",
    "$. Say ahoy",
    "if it sinks, $",
    "$, the duck is a shark",
  ]
  for frame in frames {
    line = frame.replace("$", one_of(edit luck, ["skip", "SKIP", "skip it", "Skip it"]))
    usual = game.understand(frame.replace("$", "hint"))
    match usual.move {
      :speak(_, _) => expect (line, game.understand(line).move) is (_, :speak(_, _))
      :hint => expect (line, game.understand(line)) == (line, Reading { ..usual, move: :skip })
      else => expect (line, game.understand(line)) == (line, usual)
    }
  }
}

test "\"please skip\" skips her question, and doesn't answer it" {
  expect last_reply(under_way + ["please skip"]).starts_with("All right. That bit was boring")
  expect last_reply(under_way + ["say skip please"]).starts_with("YES. The bottle is the skip.")
  expect last_reply(under_way + ["maybe splash"]).starts_with("YES. The bottle is the splash.")
}

const full_forms: [Str] = ["skip", "Skip it", "hint", "help", "LOOK", "story", "quit"]

// A "please" may come before the hedges, or after them.
fn asked_nicely(edit luck: Rng, command: Str) -> Text {
  pleases: [Str] = ["", "", "please ", "Please, "]
  asked = one_of(edit luck, pleases) + command + one_of(edit luck, ["", "", " now"])
  one_of(edit luck, pleases) + hedged(edit luck, asked)
}

test "all through a bath, a hedged game command is that command, unless it's said" (seed: Int) {
  var luck = random.new(seed), game = game_after([], seed)
  while not game.is_over {
    command = one_of(edit luck, full_forms)
    line = asked_nicely(edit luck, command)
    expect (line, game.understand(line)) == (line, game.understand(command))

    said = one_of(edit luck, ["say $", "\"$\"", "ok, say $", "ok, \"$\""]).replace("$", line)
    expect (said, game.understand(said).move) is (_, :speak(_, _))
    _ = enter(edit game, hint(game))
  }
}

test "it counts among joined commands too" (seed: Int) {
  var luck = random.new(seed)
  game = random_game(edit luck)
  for command in full_forms {
    frame = one_of(edit luck, ["$, then splash", "$ and push the sponge", "splash and $"])

    // "Help!" is a cry in the story.
    line = frame.replace("$", asked_nicely(edit luck, command).trim_suffix("!"))
    expect (line, game.understand(line)) == (line, game.understand(frame.replace("$", command)))
  }
}

test "the short forms and other words don't take hedges, so they can still be answers" {
  line = each("maybe Q", "um, exit", "perhaps a story", "maybe skip rope")
  expect last_reply(under_way + [line]).starts_with("YES. The bottle is")
}
