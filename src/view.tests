import random
import ./plays
import ./samples { cards, costume_of, fool, ghost, herald, queen, red_set }
import ./screens {
  app_at, down, draw_game, escape, render, right, started, type_keys, up, with_queen_fitted,
}
import ./wardrobes { empty_plan }

test "the screen shows the rack, and where each hook would turn it" {
  var app = started(1)
  screen = type_keys(edit app, "")
  for hook in 0..3 {
    garment = app.game.rack.offer(0, hook) else panic("the rack starts full")
    expect screen.contains("{hook + 1} {garment.name()}") and screen.contains("{hook + 1} → Owls")
  }
}

test "a number takes a garment, and Enter passes the turn" {
  var app = started(1)
  garment = app.game.rack.offer(0, 1) else panic("the rack starts full")
  expect type_keys(edit app, "2").contains("The Larks take the {garment.name()}.")
  expect type_keys(edit app, "2\r").contains("1 → Larks")
  expect app.game.turn == 1 and app.game.wardrobes[0].garments == [garment]
}

test "a window that's too small says so, and takes no moves" {
  var app = started(1)
  expect type_keys(edit app, "1", each((79, 24), (80, 23))).contains("Enlarge")
  expect app.game.phase is :drafting
}

test "a screen of any size can be drawn" (columns: u8, rows: u8) {
  var app = started(1)
  _ = type_keys(edit app, "", (Int(columns), Int(rows)))
}

test "a costume is put on piece by piece, and laid down when the turn ends" {
  var app = with_queen_fitted()
  expect type_keys(edit app, "").contains("red Tudor     red Deco      red Greek     ✓ red")
  expect app.game.wardrobes[0].plan == empty_plan

  expect type_keys(edit app, "\r").contains("Larks ●○○○○○")
  expect type_keys(edit app, "\t").contains("✓ red")
}

test "a turn can't end with a mismatched costume" {
  var app = with_queen_fitted()
  screen = type_keys(edit app, "{right}{right} {down}\r\r")
  expect screen.contains("mismatch") and screen.contains("The Queen's costume has to be all one")
  expect app.game.phase is :dressing
}

test "a turn can't end with a finished costume undone, and u puts it back" {
  var app = with_queen_fitted()
  _ = type_keys(edit app, "\r1\r1")
  (app.role, app.kind) = (queen, :hat)
  screen = type_keys(edit app, "x\r")
  expect screen.contains("undone") and screen.contains("The Queen's costume was finished.")

  _ = type_keys(edit app, "u\r")
  expect app.game.turn == 1 and app.game.wardrobes[0].plan[queen].hat is not none
}

test "a refusal names the role whose costume is at fault" {
  (role, name) = each((ghost, "Ghost"), (herald, "Herald"), (fool, "Fool"))
  reds = cards(red_set)
  odd_hat = samples.card("blue Rococo hat")
  var plan = empty_plan
  for garment in reds {
    if plays.calls_for(role, garment.kind) { plan[role].set(garment.kind, garment.look) }
  }

  var app = app_at(samples.game_owning(reds, [odd_hat], plan))
  _ = type_keys(edit app, "1")
  app.fitting[role].hat = odd_hat.look
  expect type_keys(edit app, "\r").contains("The {name}'s costume has to be all one")
  app.fitting[role].hat = none
  expect type_keys(edit app, "\r").contains("The {name}'s costume was finished.")
}

test "whatever is typed, no garment is shown twice in a scene and every message fits" (seed: Int) {
  set_time_limit(120s)
  var app = App { ..App.new(seed), has_notes: each(false, true) }, rng = random.new(seed)
  keys = [
    "1",
    "2",
    "3",
    "9",
    " ",
    " ",
    " ",
    "\r",
    "\r",
    "h",
    "x",
    "u",
    "b",
    "\t",
    "?",
    "q",
    "n",
    "p",
    "é",
    up,
    down,
    right,
    "\x1b[D",
    escape,
  ]
  for _ in 0..300 {
    _ = type_keys(edit app, keys[rng.below(keys.size)])
    plan = app.shown_plan()
    expect app.message.char_count() < paint.columns
    expect app.wardrobe().play.chart.all(scene => scene.all(one => scene.all(other => {
      one == other or plan[one].shared_with(plan[other]) is none
    })))
  }
}

test "the rack is seen to turn, a notch at a time" {
  var app = started(1), session = ui.Session.new((80, 24))
  name = app.game.rack.offer(0, 0)?.name() else panic("the rack starts full")
  session.send_keys("3")
  for (row, column) in [(6, 31), (6, 57), (2, 57), (2, 31)] {
    line = render(edit session, edit app).lines()[row].char_list()
    expect line[column..].starts_with(name.char_list())
    session.advance(notch_time)
  }

  expect app.spin == 0
}

test "an empty hook can't be taken, and a bare rack is a draw" {
  var app = started(1)
  while app.game.rack.offer(app.game.turn, 0) is not none { _ = type_keys(edit app, "1\r") }
  expect type_keys(edit app, "1").contains("Hook 1 is empty.")
  expect type_keys(edit app, draw_game).contains("It's a draw.")
  expect app.printouts.is_empty()
}

test "x, Backspace or Delete takes off just the piece at the cursor" {
  var app = with_queen_fitted()
  (app.role, app.kind) = (queen, :coat)
  key = each("x", "\x7f", "\x1b[3~")
  expect type_keys(edit app, key).contains("The Queen takes off the red Deco coat.")
  expect app.fitting[queen] == costume_of("red Tudor hat, red Greek shoes")
}

test "a turn's summary has the garment that was taken, and only the roles that are new" {
  var app = with_queen_fitted()
  expect type_keys(edit app, "\r")
    .contains("The Larks took the red Greek shoes and dressed 1 more.")
  _ = type_keys(edit app, "1\r")
  garment = app.game.rack.offer(0, 0) else panic("the trunk hasn't run out")
  expect type_keys(edit app, "1\r").contains("The Larks took the {garment.name()}. Owls to play.")
}
