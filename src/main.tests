// These tests run the real main on a simulated machine.
import server/scenarios { run_command }
import ./playing { hint }

fn with_game(scene: fn()) { scenarios.run(main, autostart: false, scene) }

test "it plays the lines that it reads" with scenarios {
  with_game(() => {
    run = run_command("--seed 1", input: "squeeze the duck\n")
    expect run.exit_code == 0 and run.stderr == ""
    expect run.stdout.contains("You squeeze the duck. The duck squeaks.\n")
  })
}

test "every word of every reply is printed, from the start of a bath to its end" with scenarios {
  seed = each(1..=3)
  var game = Game(seed), voice = Voice(), input = ""
  var expected = voice.tell(game.begin()).map(paragraph => paragraph.text)
  while not game.is_over {
    line = hint(game)
    reading = game.understand(line)
    input += "{line}\n"
    expected.push("> {line}")
    expected += voice.tell(game.play(reading)).map(paragraph => paragraph.text)
  }

  with_game(() => {
    printed = run_command("--seed {seed}", input: input).stdout
    expect printed.replace("Nell: ", "").replace("\"", "").words().list().join(" ")
      == expected.join(" ")
  })
}

test "a seed has to be a number" with scenarios {
  with_game(() => {
    run = run_command("--seed soon")
    expect run.exit_code == 2 and run.stdout == "" and run.stderr.contains("integer")
  })
}

test "the end of input ends the bath" with scenarios {
  with_game(() => {
    run = run_command("", input: "")
    expect run.exit_code == 0 and run.stdout.contains("The end.")
  })
}

test "a seed repeats a bath" with scenarios {
  with_game(() => {
    input = "launch the ship\n" + "wait\n".repeat(30)
    expect run_command("--seed 5", input: input) == run_command("--seed 5", input: input)
    expect run_command("--seed 5", input: input) != run_command("--seed 6", input: input)
  })
}

test "control characters never reach the terminal" with scenarios {
  with_game(() => {
    expect not run_command("", input: "the cup is a \u{1b}[2Jwhale\n").stdout.contains("\u{1b}")
  })
}

const opening = """
  Bath time. Nell, who is five, is in the tub. You are kneeling beside it, and
  she has just finished patting a heap of foam onto your chin. Along the edge
  stand a sponge, a rubber duck, a cup, the soap, a washcloth, a comb and an
  empty shampoo bottle.
    Nell: "The foam is the royal beard. So you're the Sea King. I'm the Admiral,
          which is higher."
    Nell: "And the sponge is the ship. We're going on a voyage. Put the ship in
          the sea, Sea King."
    (Type what you do or say. There's help, and there's always a hint.)
  """

// Types the lines that the transcript echoes, and expects just the opening and the transcript.
// `unread` is typed too, after the bath has ended.
pub fn expect_transcript(transcript: Str, seed: Int = 3, unread: [Str] = []) {
  typed = transcript.lines().filter_map(line => line.strip_prefix("> ")) + unread
  with_game(() => {
    run = run_command("--seed {seed}", input: typed.join("\n") + "\n")
    expect run.exit_code == 0
    expect run.stdout == "{opening}\n\n{transcript}\n"
  })
}

const readme: [u8] = embed "../README.md"

test "README.md's bath runs exactly as shown" with scenarios {
  text = readme.utf8() else panic("README.md is text")
  rest = text.cut_text("    $ tmp/main --seed 3\n").1 else panic("README.md has a bath")
  shown = rest.cut_text("\n\n## ").0.lines().map(line => line.trim_prefix("    ")).join("\n")
  expect_transcript(shown.strip_prefix("{opening}\n\n") else panic("the bath has the opening"))
}
