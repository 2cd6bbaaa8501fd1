// The state of the interface, and what the players can do to it.
import ./plays { Play }

pub data App { play: Play }

pub fn App.new() -> App {
  App { play: Play { script: plays.scripts[0], chart: plays.charts[0] } }
}
