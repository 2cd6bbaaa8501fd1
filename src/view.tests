// The size of the window.
import ./screens { started, type_keys }

test "a window that's too small says so, and takes no moves" {
  var app = started(1)
  expect type_keys(edit app, "1", each((79, 24), (80, 23))).contains("Enlarge")
  expect app.game.phase is :drafting
}

test "a screen of any size can be drawn" (columns: u8, rows: u8) {
  var app = started(1)
  _ = type_keys(edit app, "", (Int(columns), Int(rows)))
}
