// The command line's options.
import server/scenarios { CommandResult, run_command }
import ./main

test "--help prints the usage" with scenarios {
  scenarios.run(main.main, autostart: false, () => {
    help = run_command("--help")
    expect help.exit_code == 0 and help.stderr == ""
    expect help.stdout.starts_with("usage: wardrobe") and help.stdout.contains("--seed")
  })
}

test "a seed that isn't an integer is refused" with scenarios {
  scenarios.run(main.main, autostart: false, () => {
    expect run_command("--seed x") == CommandResult {
      exit_code: 2,
      stderr: "wardrobe: --seed has to be an integer (see --help)\n",
    }
  })
}
