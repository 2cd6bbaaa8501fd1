// The computer's turn, as the player sees it. rival.tests checks which garment it chooses.
import extra/term_ui as ui
import ./rival
import ./samples { costume_of, queen, red_set }
import ./screens {
  after_keys, cast_rows, down, lose_game, marks_between, read_cast, read_marks, render, started,
  type_keys,
}
import ./view { computer_pause, notch_time }

test "the computer takes its turn by itself, and the player can't take it over" {
  var app = started(1, :master), session = ui.Session.new((80, 24))
  session.send_keys("1\r2h")
  _ = render(edit session, edit app)
  expect app.game.turn == 1 and app.game.phase is :drafting and app.dialog is :closed

  session.advance(computer_pause)
  expect render(edit session, edit app).contains("The Owls take the")
  while app.spin > 0 {
    session.advance(notch_time)
    _ = render(edit session, edit app)
  }

  session.advance(computer_pause)
  expect render(edit session, edit app).contains("Larks to play.")
}

test "the computer waits while the rules are open, or the window is too small" {
  var app = started(1, :apprentice)
  _ = type_keys(edit app, "1\r")
  (keys, size) = each(("?", (80, 24)), ("q", (80, 24)), ("", (79, 24)))
  var session = ui.Session.new(size)
  session.send_keys(keys)
  for _ in 0..3 {
    _ = render(edit session, edit app)
    session.advance(computer_pause)
  }

  expect app.game.turn == 1 and app.game.phase is :drafting
}

test "the computer waits at the menu, even if it's to go first in the next game" {
  var app = after_keys(7, "1{lose_game}n"), session = ui.Session.new((80, 24))
  dealt = copy app.game
  for _ in 0..3 {
    expect render(edit session, edit app).contains("ONE WARDROBE")
    session.advance(computer_pause)
  }

  expect dealt.turn == 1 and app.game == dealt
}

test "the computer's rearrangement is shown and marked before it's laid down" {
  var app = started(1, :apprentice, has_notes: each(false, true))
  while not app.game.is_over() {
    _ = type_keys(edit app, "123\r")
    now = cast_rows(app.wardrobe().play, app.wardrobe().plan)
    screen = type_keys(edit app, " ")
    _ = type_keys(edit app, " ")

    shown = read_cast(screen, "Owls")
    expect shown == cast_rows(app.game.wardrobes[1].play, app.game.wardrobes[1].plan)
    expect read_marks(screen, "Owls") == marks_between(now, shown)
  }
}

test "the player can't touch the computer's costumes, or deal again in the middle of a game" {
  var app = started(1, :apprentice)
  _ = type_keys(edit app, "1\r ")
  before = copy app
  expect app.game.turn == 1 and app.game.phase is :dressing
  app.fitting[queen] = costume_of(red_set)
  fitting = app.fitting

  _ = type_keys(edit app, each("x", "u", "h", "n", "1", down))
  expect app.game == before.game and app.fitting == fitting and app.dialog is :closed
}

test "a player who looks at their own cast during the computer's turn still sees it afterward" {
  var app = started(1, :apprentice)
  expect type_keys(edit app, "1\r \t").contains("Larks  scene")
  app.step_computer()
  expect type_keys(edit app, "").contains("Larks  scene")
}

test "the computer beats a player who dresses nobody" {
  var app = started(1, each(rival.Skill.all))
  expect type_keys(edit app, lose_game).contains("The Owls have dressed their whole cast.")
}
