// One Wardrobe, Whole Cast: a card game for the terminal.
import cli
import io
import screen_io { ScreenIo }
import terminal
import extra/term_ui as ui
import ./app { App }
import ./view

// Two theater companies race to dress their casts from one revolving rack.
data Options {
  seed: Int?,  // deal the same games as last time that this number was given
}

Options is cli.Cli

// How long the program has to finish after a signal such as SIGTERM.
const time_to_stop = 5s

// Takes over the terminal, runs the view until it ends, and then puts the terminal back.
fn run_on_screen(edit app: App) -> ui.Ending {
  (ending, received) = terminal.full_screen(time_to_stop, screen => with ScreenIo = screen.io() {
    ui.run(
      edit app,
      ui.Options { uses_mouse: false },
      (edit draft, edit provider) => with ui.View = edit provider { view.show(edit draft) },
    )
  })

  // If a signal stopped the program, it exits by that signal once main has returned.
  if received is some(signal) { Signals.exit_with_signal(signal) }
  ending
}

pub fn main() -> u8 {
  options = cli.read<Options>("wardrobe") catch e { return cli.report(e) }
  var app = App.new(options.seed else Random.below(Int.max_value()))

  // The game is drawn on the terminal even if standard output is a file or a pipe.
  ending = terminal.take_over_output(() => run_on_screen(edit app)) catch e {
    return io.report(1, "wardrobe: can't use the terminal: {e}")
  }

  // The screen and standard output have been put back, so these outlast the game.
  for printout in app.printouts { Console.print("{printout}\n") }

  match ending {
    :quit => 0
    :interrupted => 130  // as a shell reports Ctrl-C
  }
}
