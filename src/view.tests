// A Session runs the view with no terminal.

fn render(edit session: ui.Session, edit app: App) -> Text {
  session.render((edit provider) => with ui.View = edit provider { show(edit app) }).text()
}

// Returns the text on the screen after these keys are typed.
fn type_keys(edit app: App, keys: Str, size: (Int, Int) = (80, 24)) -> Text {
  var session = ui.Session.new(size)
  _ = render(edit session, edit app)
  session.send_keys(keys)
  render(edit session, edit app)
}

test "the screen shows the rack, and where each hook would turn it" {
  var app = App.new(1)
  screen = type_keys(edit app, "")
  for hook in 0..3 {
    garment = app.game.rack.offer(0, hook) else panic("the rack starts full")
    expect screen.contains("{hook + 1} {garment.name()}") and screen.contains("{hook + 1} → Owls")
  }
}

test "a number takes a garment, and Enter passes the turn" {
  var app = App.new(1)
  garment = app.game.rack.offer(0, 1) else panic("the rack starts full")
  expect type_keys(edit app, "2").contains("The Larks take the {garment.name()}.")
  expect type_keys(edit app, "2\r").contains("1 → Larks")
  expect app.game.turn == 1 and app.game.wardrobes[0].garments == [garment]
}

test "a window that's too small says so, and takes no moves" {
  var app = App.new(1)
  expect type_keys(edit app, "1", each((79, 24), (80, 23))).contains("Enlarge")
  expect app.game.phase is :drafting
}

test "a screen of any size can be drawn" (columns: u8, rows: u8) {
  var app = App.new(1)
  _ = type_keys(edit app, "", (Int(columns), Int(rows)))
}
