// These tests run the real main on a simulated machine.
import server/scenarios { run_command }

fn with_game(scene: fn()) { scenarios.run(main, autostart: false, scene) }

test "it plays the lines that it reads" with scenarios {
  with_game(() => {
    run = run_command("--seed 1", input: "squeeze the duck\n")
    expect run.exit_code == 0 and run.stderr == ""
    expect run.stdout.contains("You squeeze the duck. The duck squeaks.\n")
  })
}

test "a seed has to be a number" with scenarios {
  with_game(() => { expect run_command("--seed soon").exit_code == 2 })
}
