// How Esc and the keys with Alt are read. Most of these run the real main on a fake terminal, since
// what a key means depends on when its bytes arrive.
import sockets { FakeSignals }
import system { FakeEnv, FakeLog, FakeStdin, FakeStdout }
import unix { FakeTerminal }
import ./main
import ./screens {
  draw_game, escape, lose_game, put_screen_back, send, started, to_first_costume, type_keys,
}

with Env = FakeEnv.new(),
  Log = FakeLog.new(),
  Signals = FakeSignals.new(),
  Stdin = FakeStdin { input: [], stays_open: true },
  Stdout, Console = FakeStdout.new(),
  Terminal = FakeTerminal.new()

// Runs the program with seed 7, types these half a second apart, and then presses Ctrl-C. Returns
// all that was drawn before the screen was put back.
fn drawn_by(presses: [Text]) -> List<u8> {
  Env.arguments = ["--seed", "7"]
  Stdout.out = []
  for at, press in presses { Stdin.after(500ms * (at + 1), press) }
  Stdin.after(500ms * (presses.size + 1), "\x03")
  expect main.main() == 130 and Stdin.scheduled.is_empty()
  copy Stdout.out.cut_bytes(put_screen_back).0
}

fn screen_after(presses: [Text]) -> Text {
  var pane = tui.Pane.new(80, 24, 0)
  _ = pane.push(drawn_by(presses))
  pane.frame(0).text()
}

// Most terminals send Alt and a key as Esc and that key.
fn alt(key: Str) -> Text { "{escape}{key}" }

test "Alt-b, Alt-u, Alt-q and Alt-Enter change nothing, and Alt-1 takes nothing" {
  run_as_written()
  presses: List<Text> = ["31  ", alt(each("b", "u", "q", "\r"))]
  screen = screen_after(presses)
  expect screens.read_cast(screen, "Larks")[0].pieces[2] == "red Rococo"
  expect screen.contains("29 in the trunk") and screen.contains("b put back")

  after_b = screen_after(presses + ["b", alt("1")])
  expect after_b.contains("The Larks put back the red Rococo shoes.")
  expect after_b.contains("30 in the trunk")
}

test "Alt-b leaves the picker open, and Esc by itself closes it" {
  run_as_written()
  picker = "Which shoes for the Bride?"
  expect screen_after(["31 ", alt("b")]).contains(picker)
  expect not screen_after(["31 ", alt("b"), escape]).contains(picker)
  expect screen_after(["31 ", alt("b"), escape, "b"])
    .contains("The Larks put back the red Rococo shoes.")
}

// What to type to get to each screen, and some words that it has.
const routes: List<(Text, Text)> = [
  ("", "ONE WARDROBE"),
  ("?", "How to play"),
  ("3", "take a garment"),
  ("3\t", "Owls   scene"),
  ("31  ", "b put back"),
  ("31 ", "Which shoes"),
  ("{to_first_costume}h", "Newly dressed"),
  ("3q", "Abandon this game?"),
  ("1{lose_game}", "WARDROBE PLAN"),
  ("3{draw_game}", "It's a draw."),
]

test "on every screen, no key that's pressed with Alt changes anything" {
  run_as_written()
  (route, words) = each(routes)

  // Some terminals put Esc before any key, and others mark an arrow as modified.
  arrows: List<Text> = [screens.up, screens.down, screens.left, screens.right]
  keys = List.filled_by(128, code => "{Char(u8(code))}") + arrows + ["é", "\x1b[3~", "\x1b[F"]
  with_alt = keys.map(key => alt(key)) + arrows.map(arrow => arrow.replace("[", "[1;3"))

  // The pauses let the rack finish turning, so that nothing more should be drawn.
  start: List<Text> = [route, "", "", ""]
  expect screen_after(start).contains(words)
  expect drawn_by(start + with_alt) == drawn_by(start)
}

test "in a window that's too small, a key with Alt neither asks the question nor answers it" {
  var app = started(1)
  screen = type_keys(edit app, each("", "q"), (79, 24))
  expect type_keys(edit app, "{escape}{each("q", "y", "n", escape)}", (79, 24)) == screen
  expect not app.has_quit
}

test "a key that comes while Esc is being held acts after it" {
  var app = started(7), session = ui.Session.new((80, 24))
  _ = send(edit session, edit app, "1 ")
  session.send_event(:key(:escape, :plain))
  expect send(edit session, edit app, "b").contains("The Larks put back the red Rococo shoes.")
}
