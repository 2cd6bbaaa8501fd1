// The box that shows the winner's wardrobe plan. printout.tests checks the plan's words, and
// main.tests that it's printed.
import ./printout
import ./screens {
  after_keys, down, draw_game, escape, lose_game, screen_of, started, type_keys, windows, won_by,
}

test "a win opens the winner's plan, which scrolls to its last line" {
  var app = started(1, :apprentice)
  expect type_keys(edit app, lose_game).contains("The Owls dress 6 roles")
  expect app.printouts.size == 1

  last_line = "{app.printout_lines().last() else ""}"
  expect type_keys(edit app, down.repeat(40)).contains(last_line)
  expect type_keys(edit app, escape).contains("Owls ●●●●●●")
  expect type_keys(edit app, "p").contains("WARDROBE PLAN")
}

test "the wardrobe plan names the company that won, and has its play and its costumes" {
  (seat, company) = each((0, "Larks"), (1, "Owls"))
  var app = won_by(seat)
  winner = app.game.wardrobes[seat]
  expect app.message == "Curtain up! The {company} have dressed their whole cast."
  expect app.printouts == [printout.wardrobe_plan(winner, company)]

  screen = type_keys(edit app, "p", each(windows))
  expect screen.contains("WARDROBE PLAN: {winner.play.script.title}")
  expect screen.contains("The {company} dress 6 roles")
}

test "each line of the wardrobe plan can be read in full, in any window" {
  var app = won_by(each(0..2))
  window = each(windows)
  top = type_keys(edit app, "p", window)
  bottom = type_keys(edit app, down.repeat(40), window)
  expect app.printouts[0].lines().all(line => top.contains(line) or bottom.contains(line))
  expect type_keys(edit app, screens.up.repeat(40), window) == top
  expect type_keys(edit app, "\x1b[F", window) == bottom  // End
  expect type_keys(edit app, "\x1b[H", window) == top     // Home
}

test "the wardrobe plan says that there's more until it can scroll no further" {
  var app = won_by(0)
  window = each(windows)
  var screen = type_keys(edit app, "p", window)
  for _ in 0..20 {
    next = type_keys(edit app, down, window)
    expect screen.contains("↓ more") == (next != screen)
    screen = next
  }
}

test "Page Down shows the plan's last line, and Page Up its top" {
  var app = after_keys(7, "1{lose_game}")
  top = screen_of(app)
  last_line = "{app.printout_lines().last() else panic("the plan is empty")}"
  expect top.contains("The Owls dress 6 roles with 9 garments.") and not top.contains(last_line)

  bottom = type_keys(edit app, screens.page_down)
  expect bottom.contains(last_line) and not bottom.contains("↓ more")
  expect type_keys(edit app, screens.page_up) == top
}

test "after a draw, p has no plan to show" {
  var app = after_keys(7, "3{draw_game}")
  drawn = screen_of(app)
  expect drawn.contains("It's a draw.") and type_keys(edit app, "p") == drawn
}

test "after a second win, p shows the second plan, and both are kept to be printed" {
  first = won_by(0)
  var app = copy first
  for key in ['n', '2'] { app.press(:char(key)) }
  _ = type_keys(edit app, lose_game)
  second = printout.wardrobe_plan(app.game.wardrobes[1], "Owls")
  expect app.printouts == [first.printouts[0], second]
  expect app.printout_lines().join("\n") == second
}
