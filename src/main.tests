// These tests run the real main on a fake terminal. Time is simulated, so waiting takes no time.
import sockets { FakeSignals }
import system { FakeEnv, FakeLog, FakeStdin, FakeStdout }
import unix { FakeTerminal }
import ./screens { draw_game, lose_game, put_screen_back, type_keys }

with Env = FakeEnv.new(),
  Log = FakeLog.new(),
  Signals = FakeSignals.new(),
  Stdin = FakeStdin { input: [], stays_open: true },
  Stdout, Console = FakeStdout.new(),
  Terminal = FakeTerminal.new()

fn printed() -> List<u8> {
  (_, some(after)) = Stdout.out.cut_bytes(put_screen_back) else panic("the screen wasn't put back")
  copy after
}

test "q quits, and the terminal is put back" {
  // If the q were lost, the program would rightly keep running.
  run_as_written()
  Stdin.after(1s, "1")
  Stdin.after(2s, "qy")
  expect main() == 0 and Terminal.mode is :normal
  expect Stdout.out.contains("trunk")
}

test "Ctrl-C isn't a success" {
  run_as_written()
  Stdin.after(1s, "\x03")
  expect main() == 130
}

test "the terminal is put back after SIGTERM" {
  run_as_written()  // If the signal were lost, the program would rightly keep running.
  Signals.after(1s, :term)
  _ = main()
  expect Terminal.mode is :normal and Signals.exit_signal == :term
}

test "it says so if there's no terminal" {
  Terminal.attached = false
  expect main() == 1 and Log.lines.any(line => line.contains("can't use the terminal"))
}

test "the winner's plan is printed after the screen is put back, even at Ctrl-C" {
  run_as_written()
  Env.arguments = ["--seed", "1"]
  Stdin.after(500ms, "1")
  Stdin.after(1s, lose_game)
  Stdin.after(2s, each("q", "\x03"))
  _ = main()
  expect printed().contains("WARDROBE PLAN") and printed().contains("Quick changes")
}

test "every win's plan is printed, in order, from the deals that the seed gives" {
  run_as_written()
  var twin = App.new(7)
  _ = type_keys(edit twin, "1{lose_game}n1{lose_game}")
  expect twin.printouts.size == 2

  Env.arguments = ["--seed", "7"]
  Stdin.after(500ms, "1")
  Stdin.after(1s, "{lose_game}n1{lose_game}")
  Stdin.after(2s, "q")
  expect main() == 0
  expect printed().ends_with("{twin.printouts.join("\n\n")}\n\n")
}

test "with its output sent to a file or a printer, it still plays and prints the plan" {
  run_as_written()
  Terminal.has_piped_output = true
  Env.arguments = ["--seed", "1"]
  Stdin.after(500ms, "1")
  Stdin.after(1s, lose_game)
  Stdin.after(2s, "q")
  expect main() == 0
  expect printed().contains("WARDROBE PLAN")
}

test "quitting from a window that's too small is a success, and prints the plans of earlier wins" {
  run_as_written()
  Env.arguments = ["--seed", "1"]

  // It's quit at the win, or in the middle of the next game.
  (after_win, to_quit) = each(("", "q"), ("n3", "qy"))
  Stdin.after(500ms, "1")
  Stdin.after(1s, "{lose_game}{after_win}")
  Terminal.after(2s, 79, 24)
  Signals.after(2s, :winch)
  Stdin.after(3s, to_quit)
  expect main() == 0
  expect printed().contains("WARDROBE PLAN")
}

test "after a draw, q is a success and prints nothing" {
  run_as_written()
  Env.arguments = ["--seed", "7"]
  Stdin.after(500ms, "3")
  Stdin.after(1s, draw_game)
  Stdin.after(2s, "q")
  expect main() == 0 and printed().is_empty()
}
