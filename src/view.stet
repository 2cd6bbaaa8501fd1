// What the screen shows, and what each key does.
import extra/term_ui as ui
import ./app { App }
import ./plays { cast_size }

pub fn show(edit app: App) {
  ui.label(app.play.script.title)
  for role in 0..cast_size {
    marks = app.play.chart.map(scene => if scene.has(role) { "●" } else { "·" })
    ui.label("{app.play.name(role).pad_end(8)}{marks.join(" ")}")
  }

  if ui.is_pressed(:char('q'), help: "quit") { ui.quit() }
  ui.key_help()
}
