// These tests run the real main on a simulated machine.
import server/scenarios { run_command }
import ./playing { hint }

fn with_game(scene: fn()) { scenarios.run(main, autostart: false, scene) }

test "it plays the lines that it reads" with scenarios {
  with_game(() => {
    run = run_command("--seed 1", input: "squeeze the duck\n")
    expect run.exit_code == 0 and run.stderr == ""
    expect run.stdout.contains("You squeeze the duck. The duck squeaks.\n")
  })
}

test "every word of every reply is printed, from the start of a bath to its end" with scenarios {
  seed = each(1..=3)
  var game = Game(seed), voice = Voice(), input = ""
  var expected = voice.tell(game.begin()).map(paragraph => paragraph.text)
  while not game.is_over {
    line = hint(game)
    reading = game.understand(line)
    input += "{line}\n"
    expected.push("> {line}")
    expected += voice.tell(game.play(reading)).map(paragraph => paragraph.text)
  }

  with_game(() => {
    printed = run_command("--seed {seed}", input: input).stdout
    expect printed.replace("Nell: ", "").replace("\"", "").words().list().join(" ")
      == expected.join(" ")
  })
}

test "a seed has to be a number" with scenarios {
  with_game(() => { expect run_command("--seed soon").exit_code == 2 })
}

test "the end of input ends the bath" with scenarios {
  with_game(() => {
    run = run_command("", input: "")
    expect run.exit_code == 0 and run.stdout.contains("The end.")
  })
}

test "a seed repeats a bath" with scenarios {
  with_game(() => {
    input = "launch the ship\n" + "wait\n".repeat(30)
    expect run_command("--seed 5", input: input) == run_command("--seed 5", input: input)
    expect run_command("--seed 5", input: input) != run_command("--seed 6", input: input)
  })
}

test "control characters never reach the terminal" with scenarios {
  with_game(() => {
    expect not run_command("", input: "the cup is a \u{1b}[2Jwhale\n").stdout.contains("\u{1b}")
  })
}

// Types the lines that the transcript echoes, and expects all of it after the opening.
pub fn expect_transcript(transcript: Str) {
  input = transcript.lines().filter_map(line => line.strip_prefix("> ")).join("\n") + "\n"
  with_game(() => {
    run = run_command("--seed 3", input: input)
    expect run.exit_code == 0
    expect run.stdout.cut_text("a hint.)\n\n").1 == "{transcript}\n"
  })
}
