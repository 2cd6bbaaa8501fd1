// When q quits, and the question that it asks first. main.tests checks how the program then ends.
import random
import extra/term_ui as ui
import ./app { App }
import ./rival
import ./screens {
  down, draw_game, escape, lose_game, render, resize, screen_of, send, started, type_keys,
}
import ./view { computer_pause }
import ./wardrobes { empty_plan }

const question = "Abandon this game? (y/n)"

test "quitting in the middle of a game asks first" {
  var app = started(1)
  expect type_keys(edit app, "q").contains("Abandon this game?")
  _ = type_keys(edit app, "1")
  expect not app.has_quit and app.game.phase is :drafting
  _ = type_keys(edit app, "qy")
  expect app.has_quit
}

test "in a window that's too small, q asks first, and the game comes back with its box open" {
  small = each((79, 24), (40, 10))
  var app = App.new(7), session = ui.Session.new((80, 24))
  picker = send(edit session, edit app, "31 ")
  expect picker.contains("Which shoes for the Bride?")

  _ = resize(edit session, edit app, small)
  expect send(edit session, edit app, "q").contains(question)
  expect send(edit session, edit app, "1").contains("Enlarge the window")
  expect resize(edit session, edit app, (80, 24)) == picker and app.fitting == empty_plan

  _ = resize(edit session, edit app, small)
  _ = send(edit session, edit app, "q")
  expect not session.has_quit()
  _ = send(edit session, edit app, "y")
  expect session.has_quit()
}

test "the question stays until it's answered, whichever way the window is resized" {
  var app = App.new(7), session = ui.Session.new((80, 24))
  _ = send(edit session, edit app, "3")
  _ = resize(edit session, edit app, (79, 24))
  _ = send(edit session, edit app, "q")
  expect resize(edit session, edit app, (80, 24)).contains(question)
  expect not send(edit session, edit app, "n").contains(question)

  _ = send(edit session, edit app, "q")
  expect resize(edit session, edit app, (79, 24)).contains(question) and not session.has_quit()
  _ = send(edit session, edit app, "y")
  expect session.has_quit()
}

test "in a window of any size, q asks before it abandons a game" (columns: u8, rows: u8) {
  var app = started(1), session = ui.Session.new((Int(columns), Int(rows)))
  _ = send(edit session, edit app, "q")
  expect not session.has_quit() and resize(edit session, edit app, (80, 24)).contains(question)
}

test "through any keys, resizes and waits, only y at the question abandons a game" (seed: Int) {
  set_time_limit(120s)
  sizes = [(80, 24), (100, 30), (79, 24), (80, 23)]
  keys = ["q", "q", "q", "y", "n", "1", "2", " ", " ", "\r", "h", "b", "?", "\t", down, escape]
  var app = started(seed, each(none, some(rival.Skill.apprentice))), rng = random.new(seed)
  var session = ui.Session.new(sizes[0]), screen = render(edit session, edit app)

  // The table as it was when the question was asked, if that was in a window that's too small.
  var to_come_back: Text? = none
  for _ in 0..200 {
    if app.game.is_over() { break }
    before = copy app
    (was_asking, was_small) = (screen.contains(question), screen.contains("Enlarge the window"))
    var should_ask = was_asking
    match rng.below(5) {
      0 => screen = resize(edit session, edit app, sizes[rng.below(sizes.size)])
      1 => {
        session.advance(computer_pause)
        screen = render(edit session, edit app)
      }
      else => {
        key = keys[rng.below(keys.size)]
        screen = send(edit session, edit app, key)
        if was_asking and key == "y" {
          expect session.has_quit()
          return
        }

        should_ask = not was_asking and key == "q" and (was_small or before.dialog is :closed)
      }
    }

    expect not session.has_quit() and screen.contains(question) == should_ask
    if was_asking or was_small {
      expect app.game == before.game and app.fitting == before.fitting
    }

    if was_small and should_ask { to_come_back = screen_of(App { ..before, spin: 0 }) }
    if not should_ask and to_come_back.take() is some(table_top) {
      expect screen_of(App { ..app, spin: 0 }) == table_top
    }
  }
}

test "before a game has started or once it's over, q quits at once from a window that's too small" {
  (win, draw) = ("1{lose_game}", "3{draw_game}")
  var app = App.new(1), session = ui.Session.new((80, 24))
  _ = send(edit session, edit app, each("", "?", win, "{win}n", "{win}n?", draw, "{draw}?"))
  _ = resize(edit session, edit app, (79, 24))
  expect not session.has_quit()
  _ = send(edit session, edit app, "q")
  expect session.has_quit()
}
