// Plays four whole games of the built program, PROGRAM, on a terminal of its own.
import exec
import net
import settings
import tasks
import extra/tui

// Plays the program's output on `screen`, which is a terminal emulator, until that shows `text`.
fn wait_for(terminal: net.Conn, edit screen: tui.Pane, text: Str) {
  while not screen.frame(0).text().contains(text) {
    output = tasks.limit_waits(10s, () => terminal.next()) catch _ { none }
    _ = screen.push(output else panic("it didn't show {text}, but {screen.frame(0).text()}"))
  }
}

fn play_twice(terminal: net.Conn, edit screen: tui.Pane) {
  // The first game is against a master, and the player lays down every hint.
  terminal.add("2{"123h\r\r  ".repeat(24)}".bytes)
  wait_for(terminal, edit screen, "WARDROBE PLAN")

  // The second is the longest that there can be. Two people ask for a hint and put a garment back
  // on every turn, and never dress anyone.
  terminal.add("n3{"hh321b123hh\r".repeat(48)}".bytes)
  wait_for(terminal, edit screen, "It's a draw.")
}

fn main() {
  program = settings.program("PROGRAM") else panic("PROGRAM isn't set")
  options = exec.Start {
    input: :terminal,
    output: :terminal,
    rows: 24,
    columns: 80,
    input_permit: exec.any_input(),
  }

  :started(child) = exec.start(program, options) else panic("it didn't start")
  terminal = Exec.stream(child, :input) else panic("it has no terminal")
  var screen = tui.Pane.new(80, 24, 0)
  wait_for(terminal, edit screen, "ONE WARDROBE")

  play_twice(terminal, edit screen)
  terminal.add("nd".bytes)
  wait_for(terminal, edit screen, "Director's notes: on")
  play_twice(terminal, edit screen)
  wait_for(terminal, edit screen, "» straight on")

  terminal.add("q".bytes)
  wait_for(terminal, edit screen, "Quick changes")

  // Read to the end, since it can't end while the terminal's buffer is full.
  while tasks.limit_waits(10s, () => terminal.next()) is not none {}
  if not exec.wait_for_end(child) is :exited(0) { panic("it didn't end cleanly") }
}
