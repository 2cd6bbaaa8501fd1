import random
import ./plays
import ./rival
import ./samples { cards, costume_of, fool, ghost, herald, queen, red_set, three_red_hats }
import ./screens {
  app_at, app_owning, down, draw_game, escape, lose_game, render, resize, right, screen_of, send,
  started, type_keys, up, with_queen_fitted,
}
import ./wardrobes { empty_plan }

test "the screen shows the rack, and where each hook would turn it" {
  var app = started(1)
  screen = type_keys(edit app, "")
  for hook in 0..3 {
    garment = app.game.rack.offer(0, hook) else panic("the rack starts full")
    expect screen.contains("{hook + 1} {garment.name()}") and screen.contains("{hook + 1} → Owls")
  }
}

test "a number takes a garment, and Enter passes the turn" {
  var app = started(1)
  garment = app.game.rack.offer(0, 1) else panic("the rack starts full")
  expect type_keys(edit app, "2").contains("The Larks take the {garment.name()}.")
  expect type_keys(edit app, "2\r").contains("1 → Larks")
  expect app.game.turn == 1 and app.game.wardrobes[0].garments == [garment]
}

test "a window that's too small says so, and takes no moves" {
  var app = started(1)
  expect type_keys(edit app, "1", each((79, 24), (80, 23))).contains("Enlarge")
  expect app.game.phase is :drafting
}

test "a screen of any size can be drawn" (columns: u8, rows: u8) {
  var app = started(1)
  _ = type_keys(edit app, "", (Int(columns), Int(rows)))
}

test "a costume is put on piece by piece, and laid down when the turn ends" {
  var app = with_queen_fitted()
  expect type_keys(edit app, "").contains("red Tudor     red Deco      red Greek     ✓ red")
  expect app.game.wardrobes[0].plan == empty_plan

  expect type_keys(edit app, "\r").contains("Larks ●○○○○○")
  expect type_keys(edit app, "\t").contains("✓ red")
}

test "a turn can't end with a mismatched costume" {
  var app = with_queen_fitted()
  screen = type_keys(edit app, "{right}{right} {down}\r\r")
  expect screen.contains("mismatch") and screen.contains("The Queen's costume has to be all one")
  expect app.game.phase is :dressing
}

test "a turn can't end with a finished costume undone, and u puts it back" {
  var app = with_queen_fitted()
  _ = type_keys(edit app, "\r1\r1")
  (app.role, app.kind) = (queen, :hat)
  screen = type_keys(edit app, "x\r")
  expect screen.contains("undone") and screen.contains("The Queen's costume was finished.")

  _ = type_keys(edit app, "u\r")
  expect app.game.turn == 1 and app.game.wardrobes[0].plan[queen].hat is not none
}

test "a refusal names the role whose costume is at fault" {
  (role, name) = each((ghost, "Ghost"), (herald, "Herald"), (fool, "Fool"))
  reds = cards(red_set)
  odd_hat = samples.card("blue Rococo hat")
  var plan = empty_plan
  for garment in reds {
    if plays.calls_for(role, garment.kind) { plan[role].set(garment.kind, garment.look) }
  }

  var app = app_at(samples.game_owning(reds, [odd_hat], plan))
  _ = type_keys(edit app, "1")
  app.fitting[role].hat = odd_hat.look
  expect type_keys(edit app, "\r").contains("The {name}'s costume has to be all one")
  app.fitting[role].hat = none
  expect type_keys(edit app, "\r").contains("The {name}'s costume was finished.")
}

test "the computer takes its turn by itself, and the player can't take it over" {
  var app = started(1, :master), session = ui.Session.new((80, 24))
  session.send_keys("1\r2h")
  _ = render(edit session, edit app)
  expect app.game.turn == 1 and app.game.phase is :drafting and app.dialog is :closed

  session.advance(computer_pause)
  expect render(edit session, edit app).contains("The Owls take the")
  while app.spin > 0 {
    session.advance(notch_time)
    _ = render(edit session, edit app)
  }

  session.advance(computer_pause)
  expect render(edit session, edit app).contains("Larks to play.")
}

test "the computer beats a player who dresses nobody" {
  var app = started(1, each(rival.Skill.all))
  expect type_keys(edit app, lose_game).contains("The Owls have dressed their whole cast.")
}

test "the menu chooses the rival, and leads to the rules and back" {
  var app = App.new(1)
  (key, computer) =
    each(("1", some(rival.Skill.apprentice)), ("2", some(rival.Skill.master)), ("3", none))
  expect type_keys(edit app, "?").contains("How to play")
  expect type_keys(edit app, "1").contains("ONE WARDROBE, WHOLE CAST")
  expect type_keys(edit app, key).contains("30 in the trunk") and app.computer == computer
}

test "quitting in the middle of a game asks first" {
  var app = started(1)
  expect type_keys(edit app, "q").contains("Abandon this game?")
  _ = type_keys(edit app, "1")
  expect not app.has_quit and app.game.phase is :drafting
  _ = type_keys(edit app, "qy")
  expect app.has_quit
}

test "the other company goes first in the next game, and the last plan is kept" {
  var app = started(1, :apprentice)
  _ = type_keys(edit app, lose_game)
  expect type_keys(edit app, "n3").contains("The Owls go first.")
  expect app.game.rack.trunk_size() == 30 and app.printouts.size == 1
}

test "whatever is typed, no garment is shown twice in a scene and every message fits" (seed: Int) {
  set_time_limit(120s)
  var app = App { ..App.new(seed), has_notes: each(false, true) }, rng = random.new(seed)
  keys = [
    "1",
    "2",
    "3",
    "9",
    " ",
    " ",
    " ",
    "\r",
    "\r",
    "h",
    "x",
    "u",
    "b",
    "\t",
    "?",
    "q",
    "n",
    "p",
    "é",
    up,
    down,
    right,
    "\x1b[D",
    escape,
  ]
  for _ in 0..300 {
    _ = type_keys(edit app, keys[rng.below(keys.size)])
    plan = app.shown_plan()
    expect app.message.char_count() < paint.columns
    expect app.wardrobe().play.chart.all(scene => scene.all(one => scene.all(other => {
      one == other or plan[one].shared_with(plan[other]) is none
    })))
  }
}

test "the rack is seen to turn, a notch at a time" {
  var app = started(1), session = ui.Session.new((80, 24))
  name = app.game.rack.offer(0, 0)?.name() else panic("the rack starts full")
  session.send_keys("3")
  for (row, column) in [(6, 31), (6, 57), (2, 57), (2, 31)] {
    line = render(edit session, edit app).lines()[row].char_list()
    expect line[column..].starts_with(name.char_list())
    session.advance(notch_time)
  }

  expect app.spin == 0
}

test "an empty hook can't be taken, and a bare rack is a draw" {
  var app = started(1)
  while app.game.rack.offer(app.game.turn, 0) is not none { _ = type_keys(edit app, "1\r") }
  expect type_keys(edit app, "1").contains("Hook 1 is empty.")
  expect type_keys(edit app, draw_game).contains("It's a draw.")
  expect app.printouts.is_empty()
}

test "a player who looks at their own cast during the computer's turn still sees it afterward" {
  var app = started(1, :apprentice)
  expect type_keys(edit app, "1\r \t").contains("Larks  scene")
  app.step_computer()
  expect type_keys(edit app, "").contains("Larks  scene")
}

test "x, Backspace or Delete takes off just the piece at the cursor" {
  var app = with_queen_fitted()
  (app.role, app.kind) = (queen, :coat)
  key = each("x", "\x7f", "\x1b[3~")
  expect type_keys(edit app, key).contains("The Queen takes off the red Deco coat.")
  expect app.fitting[queen] == costume_of("red Tudor hat, red Greek shoes")
}

test "a turn's summary has the garment that was taken, and only the roles that are new" {
  var app = with_queen_fitted()
  expect type_keys(edit app, "\r")
    .contains("The Larks took the red Greek shoes and dressed 1 more.")
  _ = type_keys(edit app, "1\r")
  garment = app.game.rack.offer(0, 0) else panic("the trunk hasn't run out")
  expect type_keys(edit app, "1\r").contains("The Larks took the {garment.name()}. Owls to play.")
}

test "the player can't touch the computer's costumes, or deal again in the middle of a game" {
  var app = started(1, :apprentice)
  _ = type_keys(edit app, "1\r ")
  before = copy app
  expect app.game.turn == 1 and app.game.phase is :dressing
  app.fitting[queen] = costume_of(red_set)
  fitting = app.fitting

  _ = type_keys(edit app, each("x", "u", "h", "n", "1", down))
  expect app.game == before.game and app.fitting == fitting and app.dialog is :closed
}

test "n does nothing until the game is over, and then the companies keep alternating" {
  var app = started(1)
  for first in [0, 1, 0] {
    game = app.game
    _ = type_keys(edit app, "n")
    expect app.game == game and game.turn == first
    _ = type_keys(edit app, "{draw_game}n3")
  }
}

test "the computer waits while the rules are open, or the window is too small" {
  var app = started(1, :apprentice)
  _ = type_keys(edit app, "1\r")
  (keys, size) = each(("?", (80, 24)), ("q", (80, 24)), ("", (79, 24)))
  var session = ui.Session.new(size)
  session.send_keys(keys)
  for _ in 0..3 {
    _ = render(edit session, edit app)
    session.advance(computer_pause)
  }

  expect app.game.turn == 1 and app.game.phase is :drafting
}

const question = "Abandon this game? (y/n)"

test "in a window that's too small, q asks first, and the game comes back with its box open" {
  small = each((79, 24), (40, 10))
  var app = App.new(7), session = ui.Session.new((80, 24))
  picker = send(edit session, edit app, "31 ")
  expect picker.contains("Which shoes for the Bride?")

  _ = resize(edit session, edit app, small)
  expect send(edit session, edit app, "q").contains(question)
  expect send(edit session, edit app, "1").contains("Enlarge the window")
  expect resize(edit session, edit app, (80, 24)) == picker and app.fitting == empty_plan

  _ = resize(edit session, edit app, small)
  _ = send(edit session, edit app, "q")
  expect not session.has_quit()
  _ = send(edit session, edit app, "y")
  expect session.has_quit()
}

test "the question stays until it's answered, whichever way the window is resized" {
  var app = App.new(7), session = ui.Session.new((80, 24))
  _ = send(edit session, edit app, "3")
  _ = resize(edit session, edit app, (79, 24))
  _ = send(edit session, edit app, "q")
  expect resize(edit session, edit app, (80, 24)).contains(question)
  expect not send(edit session, edit app, "n").contains(question)

  _ = send(edit session, edit app, "q")
  expect resize(edit session, edit app, (79, 24)).contains(question) and not session.has_quit()
  _ = send(edit session, edit app, "y")
  expect session.has_quit()
}

test "in a window of any size, q asks before it abandons a game" (columns: u8, rows: u8) {
  var app = started(1), session = ui.Session.new((Int(columns), Int(rows)))
  _ = send(edit session, edit app, "q")
  expect not session.has_quit() and resize(edit session, edit app, (80, 24)).contains(question)
}

test "through any keys, resizes and waits, only y at the question abandons a game" (seed: Int) {
  set_time_limit(120s)
  sizes = [(80, 24), (100, 30), (79, 24), (80, 23)]
  keys = ["q", "q", "q", "y", "n", "1", "2", " ", " ", "\r", "h", "b", "?", "\t", down, escape]
  var app = started(seed, each(none, some(rival.Skill.apprentice))), rng = random.new(seed)
  var session = ui.Session.new(sizes[0]), screen = render(edit session, edit app)

  // The table as it was when the question was asked, if that was in a window that's too small.
  var to_come_back: Text? = none
  for _ in 0..200 {
    if app.game.is_over() { break }
    before = copy app
    (was_asking, was_small) = (screen.contains(question), screen.contains("Enlarge the window"))
    var should_ask = was_asking
    match rng.below(5) {
      0 => screen = resize(edit session, edit app, sizes[rng.below(sizes.size)])
      1 => {
        session.advance(computer_pause)
        screen = render(edit session, edit app)
      }
      else => {
        key = keys[rng.below(keys.size)]
        screen = send(edit session, edit app, key)
        if was_asking and key == "y" {
          expect session.has_quit()
          return
        }

        should_ask = not was_asking and key == "q" and (was_small or before.dialog is :closed)
      }
    }

    expect not session.has_quit() and screen.contains(question) == should_ask
    if was_asking or was_small {
      expect app.game == before.game and app.fitting == before.fitting
    }

    if was_small and should_ask { to_come_back = screen_of(App { ..before, spin: 0 }) }
    if not should_ask and to_come_back.take() is some(table_top) {
      expect screen_of(App { ..app, spin: 0 }) == table_top
    }
  }
}

test "before a game has started or once it's over, q quits at once from a window that's too small" {
  (win, draw) = ("1{lose_game}", "3{draw_game}")
  var app = App.new(1), session = ui.Session.new((80, 24))
  _ = send(edit session, edit app, each("", "?", win, "{win}n", "{win}n?", draw, "{draw}?"))
  _ = resize(edit session, edit app, (79, 24))
  expect not session.has_quit()
  _ = send(edit session, edit app, "q")
  expect session.has_quit()
}

test "a turn can't end with a note broken, and the refusal names it and changes nothing" {
  var app = app_owning("blue Greek coat, blue Greek shoes", "red Greek hat", samples.directed_crown)
  (keys, worn) = each(
    ("1 1 1 1", "red Greek hat, blue Greek coat, blue Greek shoes"),
    ("1{right} 1", "blue Greek coat"),
  )
  _ = type_keys(edit app, keys)
  before = copy app
  expect type_keys(edit app, "\r").contains("That breaks a director's note: The Queen wears red.")
  expect app.game == before.game and app.fitting == before.fitting
  expect app.fitting[queen] == costume_of(worn)

  app.kind = :hat
  _ = type_keys(edit app, "u 1\r")
  expect app.game.turn == 1 and app.game.wardrobes[0].plan[queen] == costume_of("red Greek hat")
}

test "a struck note is announced at once, and until the next draft" {
  game = samples.owls_hoarding(
    "{three_red_hats}, gold Tudor coat",
    "red Tudor hat, gold Deco hat, green Deco hat",
  )

  // The hat is taken by its key, by following a hint, or by the computer.
  (computer, keys) = each((none, "1"), (none, "h\r"), (some(rival.Skill.apprentice), " "))
  var app = App { ..started(1, computer), game }
  expect not type_keys(edit app, "").contains("Struck")
  expect type_keys(edit app, keys).contains("Struck: The Queen wears red  ")
  expect app.game.turn == 1 and app.game.phase is :dressing
  expect type_keys(edit app, "\r").contains("Struck: The Queen wears red  ") and app.game.turn == 0
  expect not type_keys(edit app, "1").contains("Struck")
}

test "two notes with the longest words are announced in full, beside the trunk's count" {
  app = App { ..started(1), just_struck: ["The Captain wears green", "The Mermaid wears Rococo"] }
  expect screen_of(app)
    .contains("▼ Struck: The Captain wears green, The Mermaid wears Rococo  30 in the trunk ▲")
}

test "a draft that strikes both notes announces both" {
  hoard = "{three_red_hats}, gold Tudor hat, green Tudor hat, blue Tudor hat"
  var app = app_at(samples.owls_hoarding(hoard, "red Tudor hat"))
  screen = type_keys(edit app, "1")
  expect screen.contains("The Owls take the red Tudor hat. The director relents!")
  expect screen.contains("Struck: The Queen wears red, The Fool wears Tudor")
}
