// These tests run the real main on a fake terminal. Time is simulated, so waiting takes no time.
import sockets { FakeSignals }
import system { FakeEnv, FakeLog, FakeStdin, FakeStdout }
import unix { FakeTerminal }
import extra/tui
import ./screens { draw_game, lose_game }

with Env = FakeEnv.new(),
  Log = FakeLog.new(),
  Signals = FakeSignals.new(),
  Stdin = FakeStdin { input: [], stays_open: true },
  Stdout, Console = FakeStdout.new(),
  Terminal = FakeTerminal.new()

// The escape code that leaves the full screen. The game is drawn before it, and plans are printed
// after it.
const put_screen_back = "\x1b[?1049l"

fn printed() -> List<u8> {
  (_, some(after)) = Stdout.out.cut_bytes(put_screen_back) else panic("the screen wasn't put back")
  copy after
}

test "q quits, and the terminal is put back" {
  // If the q were lost, the program would rightly keep running.
  run_as_written()
  Stdin.after(1s, "1")
  Stdin.after(2s, "qy")
  expect main() == 0 and Terminal.mode is :normal
  expect Stdout.out.contains("trunk")
}

test "Ctrl-C isn't a success" {
  run_as_written()
  Stdin.after(1s, "\x03")
  expect main() == 130
}

test "the terminal is put back after SIGTERM" {
  run_as_written()  // If the signal were lost, the program would rightly keep running.
  Signals.after(1s, :term)
  _ = main()
  expect Terminal.mode is :normal and Signals.exit_signal == :term
}

test "it says so if there's no terminal" {
  Terminal.attached = false
  expect main() == 1 and Log.lines.any(line => line.contains("can't use the terminal"))
}

test "the winner's plan is printed after the screen is put back, even at Ctrl-C" {
  run_as_written()
  Env.arguments = ["--seed", "1"]
  Stdin.after(500ms, "1")
  Stdin.after(1s, lose_game)
  Stdin.after(2s, each("q", "\x03"))
  _ = main()
  expect printed().contains("WARDROBE PLAN") and printed().contains("Quick changes")
}

test "every win's plan is printed, in order, from the deals that the seed gives" {
  run_as_written()
  var twin = App.new(7)
  _ = screens.type_keys(edit twin, "1{lose_game}n1{lose_game}")
  expect twin.printouts.size == 2

  Env.arguments = ["--seed", "7"]
  Stdin.after(500ms, "1")
  Stdin.after(1s, "{lose_game}n1{lose_game}")
  Stdin.after(2s, "q")
  expect main() == 0
  expect printed().ends_with("{twin.printouts.join("\n\n")}\n\n")
}

test "with its output sent to a file or a printer, it still plays and prints the plan" {
  run_as_written()
  Terminal.has_piped_output = true
  Env.arguments = ["--seed", "1"]
  Stdin.after(500ms, "1")
  Stdin.after(1s, lose_game)
  Stdin.after(2s, "q")
  expect main() == 0
  expect printed().contains("WARDROBE PLAN")
}

test "quitting from a window that's too small is a success, and prints the plans of earlier wins" {
  run_as_written()
  Env.arguments = ["--seed", "1"]

  // It's quit at the win, or in the middle of the next game.
  (after_win, to_quit) = each(("", "q"), ("n3", "qy"))
  Stdin.after(500ms, "1")
  Stdin.after(1s, "{lose_game}{after_win}")
  Terminal.after(2s, 79, 24)
  Signals.after(2s, :winch)
  Stdin.after(3s, to_quit)
  expect main() == 0
  expect printed().contains("WARDROBE PLAN")
}

// Runs the program with seed 7, types these half a second apart, and then presses Ctrl-C. Returns
// all that was drawn before the screen was put back.
fn drawn_by(presses: [Text]) -> List<u8> {
  Env.arguments = ["--seed", "7"]
  Stdout.out = []
  for at, press in presses { Stdin.after(500ms * (at + 1), press) }
  Stdin.after(500ms * (presses.size + 1), "\x03")
  expect main() == 130 and Stdin.scheduled.is_empty()
  copy Stdout.out.cut_bytes(put_screen_back).0
}

fn screen_after(presses: [Text]) -> Text {
  var pane = tui.Pane.new(80, 24, 0)
  _ = pane.push(drawn_by(presses))
  pane.frame(0).text()
}

// Most terminals send Alt and a key as Esc and that key.
fn alt(key: Str) -> Text { "{screens.escape}{key}" }

test "Alt-b, Alt-u, Alt-q and Alt-Enter change nothing, and Alt-1 takes nothing" {
  run_as_written()
  presses: List<Text> = ["31  ", alt(each("b", "u", "q", "\r"))]
  screen = screen_after(presses)
  expect screens.read_cast(screen, "Larks")[0].pieces[2] == "red Rococo"
  expect screen.contains("29 in the trunk") and screen.contains("b put back")

  after_b = screen_after(presses + ["b", alt("1")])
  expect after_b.contains("The Larks put back the red Rococo shoes.")
  expect after_b.contains("30 in the trunk")
}

test "Alt-b leaves the picker open, and Esc by itself closes it" {
  run_as_written()
  picker = "Which shoes for the Bride?"
  expect screen_after(["31 ", alt("b")]).contains(picker)
  expect not screen_after(["31 ", alt("b"), screens.escape]).contains(picker)
  expect screen_after(["31 ", alt("b"), screens.escape, "b"])
    .contains("The Larks put back the red Rococo shoes.")
}

// What to type to get to each screen, and some words that it has.
const routes: List<(Text, Text)> = [
  ("", "ONE WARDROBE"),
  ("?", "How to play"),
  ("3", "take a garment"),
  ("3\t", "Owls   scene"),
  ("31  ", "b put back"),
  ("31 ", "Which shoes"),
  ("3{"1\r".repeat(4)}h", "Newly dressed"),
  ("3q", "Abandon this game?"),
  ("1{lose_game}", "WARDROBE PLAN"),
  ("3{draw_game}", "It's a draw."),
]

test "on every screen, no key that's pressed with Alt changes anything" {
  run_as_written()
  (route, words) = each(routes)

  // Some terminals put Esc before any key, and others mark an arrow as modified.
  arrows: List<Text> = [screens.up, screens.down, screens.left, screens.right]
  keys = List.filled_by(128, code => "{Char(u8(code))}") + arrows + ["é", "\x1b[3~", "\x1b[F"]
  with_alt = keys.map(key => alt(key)) + arrows.map(arrow => arrow.replace("[", "[1;3"))

  // The pauses let the rack finish turning, so that nothing more should be drawn.
  start: List<Text> = [route, "", "", ""]
  expect screen_after(start).contains(words)
  expect drawn_by(start + with_alt) == drawn_by(start)
}
