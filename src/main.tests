// These tests run the real main on a simulated machine.
import server/scenarios { run_command }

fn with_game(scene: fn()) { scenarios.run(main, autostart: false, scene) }

test "it plays the lines that it reads" with scenarios {
  with_game(() => {
    run = run_command("--seed 1", input: "squeeze the duck\n")
    expect run.exit_code == 0 and run.stderr == ""
    expect run.stdout.contains("You squeeze the duck. The duck squeaks.\n")
  })
}

test "a seed has to be a number" with scenarios {
  with_game(() => { expect run_command("--seed soon").exit_code == 2 })
}

test "the end of input ends the bath" with scenarios {
  with_game(() => {
    run = run_command("", input: "")
    expect run.exit_code == 0 and run.stdout.contains("The end.")
  })
}

test "a seed repeats a bath" with scenarios {
  with_game(() => {
    input = "launch the ship\n" + "wait\n".repeat(30)
    expect run_command("--seed 5", input: input) == run_command("--seed 5", input: input)
    expect run_command("--seed 5", input: input) != run_command("--seed 6", input: input)
  })
}

test "control characters never reach the terminal" with scenarios {
  with_game(() => {
    expect not run_command("", input: "the cup is a \u{1b}[2Jwhale\n").stdout.contains("\u{1b}")
  })
}
