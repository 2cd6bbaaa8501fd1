// A turn at the table, from the draft to laying down, and how a game ends.
import extra/term_ui as ui
import ./paint
import ./samples { bride, captain, cards, costume_of, fool, ghost, herald, parson, queen, red_set }
import ./screens {
  after_keys, app_at, down, draw_game, escape, left, message_on, right, screen_of, started,
  to_first_costume, turns, type_keys, up, useful_keys, with_queen_fitted, won_by,
}

test "a number takes a garment, and Enter passes the turn" {
  var app = started(1)
  garment = app.game.rack.offer(0, 1) else panic("the rack starts full")
  expect type_keys(edit app, "2").contains("The Larks take the {garment.name()}.")
  expect type_keys(edit app, "2\r").contains("1 → Larks")
  expect app.game.turn == 1 and app.game.wardrobes[0].garments == [garment]
}

test "a key takes at most one garment, from the section facing the company, and only b returns one" (
  seed: Int,
) {
  var app = started(seed), rng = random.new(seed)
  var turn_start = copy app.game
  for _ in 0..300 {
    before = copy app.game
    key = useful_keys[rng.below(useful_keys.size)]
    puts_back = key == :char('b') and app.dialog is :closed and before.phase is :dressing
    app.press(key)
    (seat, other) = (before.turn, 1 - before.turn)
    expect app.game.wardrobes[other] == before.wardrobes[other]
    if puts_back {
      expect app.game == turn_start
      continue
    }

    taken = app.game.wardrobes[seat].garments[before.wardrobes[seat].garments.size..]
    if taken.is_empty() {
      expect app.game.rack == before.rack
    } else {
      expect before.phase is :drafting and taken.size == 1
      expect [0, 1, 2].any(hook => before.rack.offer(seat, hook) == taken[0])
    }

    if app.game.turn != seat { expect before.phase is :dressing }
    if before.phase is :dressing and app.game.phase is not :dressing {
      expect app.game.wardrobes[seat].garments.size == turn_start.wardrobes[seat].garments.size + 1
      turn_start = app.game
    }
  }
}

test "a costume is put on piece by piece, and laid down when the turn ends" {
  var app = with_queen_fitted()
  expect type_keys(edit app, "").contains("red Tudor     red Deco      red Greek     ✓ red")
  expect app.game.wardrobes[0].plan == empty_plan

  expect type_keys(edit app, "\r").contains("Larks ●○○○○○")
  expect type_keys(edit app, "\t").contains("✓ red")
}

test "README.md's first costume goes as it says" {
  var app = after_keys(7, to_first_costume)
  expect app.wardrobe().garments == cards("red Rococo shoes, green Deco hat")
  expect type_keys(edit app, "2{down.repeat(3)}    ")
    .contains("›Parson      ● · ● ● ·   green Deco    green Rococo                ✓ green")
  expect message_on(type_keys(edit app, "\r"))
    == "The Larks took the green Rococo coat and dressed 1 more. Owls to play."
  expect not app.game.wardrobes[0].play.keeps_apart(bride, parson)
}

test "x, Backspace or Delete takes off just the piece at the cursor" {
  var app = with_queen_fitted()
  (app.role, app.kind) = (queen, :coat)
  key = each("x", "\x7f", "\x1b[3~")
  expect type_keys(edit app, key).contains("The Queen takes off the red Deco coat.")
  expect app.fitting[queen] == costume_of("red Tudor hat, red Greek shoes")
}

test "x on a blank changes nothing, and u takes off what was put on" {
  var app = after_keys(7, "31 q")
  before = screen_of(app)
  expect type_keys(edit app, "x") == before
  expect message_on(type_keys(edit app, " 1")) == "The Bride puts on the red Rococo shoes."
  expect app.fitting[bride] == costume_of("red Rococo shoes")
  expect message_on(type_keys(edit app, "u"))
    == "The costumes are back as they were at the start of the turn."
  expect app.fitting == empty_plan
}

test "the cursor goes to the first blank for a drafted garment, and then to that role's next" {
  var app = after_keys(7, "31  \r{"1\r".repeat(3)}")
  expect message_on(type_keys(edit app, "1")) == "The Larks take the blue Rococo shoes."
  expect app.fitting[bride].shoes is not none and (app.role, app.kind) == (captain, Kind.shoes)

  _ = type_keys(edit app, " 2")
  expect app.fitting[captain] == costume_of("blue Rococo shoes")
  expect (app.role, app.kind) == (captain, Kind.hat)
}

test "a turn can't end with a mismatched costume" {
  var app = with_queen_fitted()
  screen = type_keys(edit app, "{right}{right} {down}\r\r")
  expect screen.contains("mismatch") and screen.contains("The Queen's costume has to be all one")
  expect app.game.phase is :dressing
}

test "a turn can't end with a finished costume undone, and u puts it back" {
  var app = with_queen_fitted()
  _ = type_keys(edit app, "\r1\r1")
  (app.role, app.kind) = (queen, :hat)
  screen = type_keys(edit app, "x\r")
  expect screen.contains("undone") and screen.contains("The Queen's costume was finished.")

  _ = type_keys(edit app, "u\r")
  expect app.game.turn == 1 and app.game.wardrobes[0].plan[queen].hat is not none
}

test "a refusal names the role whose costume is at fault" {
  (role, name) = each((ghost, "Ghost"), (herald, "Herald"), (fool, "Fool"))
  reds = cards(red_set)
  odd_hat = samples.card("blue Rococo hat")
  var plan = empty_plan
  for garment in reds {
    if plays.calls_for(role, garment.kind) { plan[role].set(garment.kind, garment.look) }
  }

  var app = app_at(samples.game_owning(reds, [odd_hat], plan))
  _ = type_keys(edit app, "1")
  app.fitting[role].hat = odd_hat.look
  expect type_keys(edit app, "\r").contains("The {name}'s costume has to be all one")
  app.fitting[role].hat = none
  expect type_keys(edit app, "\r").contains("The {name}'s costume was finished.")
}

test "a turn's summary has the garment that was taken, and only the roles that are new" {
  var app = with_queen_fitted()
  expect type_keys(edit app, "\r")
    .contains("The Larks took the red Greek shoes and dressed 1 more.")
  _ = type_keys(edit app, "1\r")
  garment = app.game.rack.offer(0, 0) else panic("the trunk hasn't run out")
  expect type_keys(edit app, "1\r").contains("The Larks took the {garment.name()}. Owls to play.")
}

test "whatever is typed, no garment is shown twice in a scene and every message fits" (seed: Int) {
  set_time_limit(120s)
  var app = App { ..App.new(seed), has_notes: each(false, true) }, rng = random.new(seed)
  keys = [
    "1",
    "2",
    "3",
    "9",
    " ",
    " ",
    " ",
    "\r",
    "\r",
    "h",
    "x",
    "u",
    "b",
    "\t",
    "?",
    "q",
    "n",
    "p",
    "é",
    up,
    down,
    right,
    left,
    escape,
  ]
  var session = ui.Session.new((80, 24))
  for _ in 0..300 {
    _ = screens.send(edit session, edit app, keys[rng.below(keys.size)])
    plan = app.shown_plan()
    expect app.message.char_count() < paint.columns
    expect app.wardrobe().play.chart.all(scene => scene.all(one => scene.all(other => {
      one == other or plan[one].shared_with(plan[other]) is none
    })))
  }
}

test "an empty hook can't be taken, and a bare rack is a draw" {
  var app = started(1)
  while app.game.rack.offer(app.game.turn, 0) is not none { _ = type_keys(edit app, "1\r") }
  expect type_keys(edit app, "1").contains("Hook 1 is empty.")
  expect type_keys(edit app, draw_game).contains("It's a draw.")
  expect app.printouts.is_empty()
}

test "once a game is over, no three keys change it or its printed plan" {
  drawn = turns(1, they_dress: false).last() else panic("a game has turns")
  end = each(won_by(0), won_by(1), drawn)
  for first in useful_keys {
    for second in useful_keys {
      var app = copy end
      app.press(first)
      app.press(second)
      for third in useful_keys {
        var last = copy app
        last.press(third)
        expect last.game == end.game and last.printouts == end.printouts
      }
    }
  }
}
