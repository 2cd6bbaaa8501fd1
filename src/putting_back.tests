// What b does at the table. games.tests checks the rule behind it.
import ./app { App }
import ./hints { Hint }
import ./plays { cast_size }
import ./racks
import ./rival { Skill }
import ./samples { bride, cards, costume_of, three_red_hats }
import ./screens { after_keys, app_at, app_owning, screen_of, started, turns, type_keys }
import ./wardrobes { empty_plan, finished_roles }

test "b puts the garment back, drops what was tried on, and shows the table as it was dealt" {
  var app = started(7)
  dealt = screen_of(app)
  expect type_keys(edit app, "1 1").contains("blue Deco shoes")
  expect app.shown_plan()[bride] == costume_of("red Rococo shoes")

  for message in ["The Larks put back the red Rococo shoes.", "There's nothing to put back."] {
    screen = type_keys(edit app, "b")
    expect screen == dealt.replace("The Larks go first.", message)
    expect screen.contains("30 in the trunk") and screens.read_grid(screen, "Larks") == []
    expect app.game == started(7).game and app.shown_plan() == empty_plan
  }

  _ = type_keys(edit app, "1")
  expect app.shown_plan() == empty_plan
}

test "drafts that were put back make no difference to the turn" {
  var app = started(7), direct = started(7)
  screen = type_keys(edit app, "1b2b3\r")
  expect screen == type_keys(edit direct, "3\r") and app.game == direct.game
  expect app.game.wardrobes[0].garments == cards("gold Tudor coat")
  expect screen.contains("29 in the trunk")
  expect screens.read_rack(screen)[3].garments
    == ["red Rococo shoes", "green Deco coat", "blue Deco shoes"]
}

test "a turn that has ended can't be taken back" {
  var app = after_keys(7, "31\r")
  ended = copy app.game
  expect type_keys(edit app, "b").contains("There's nothing to put back.")
  expect app.game == ended and app.game.turn == 1
  expect app.game.wardrobes[0].garments == cards("red Rococo shoes")
}

test "b brings back the costumes that were laid down" {
  var app = after_keys(7, "31 1\r1\r1{screens.left}x")
  expect app.wardrobe().garments == cards("red Rococo shoes, green Deco hat")
  expect app.shown_plan() == empty_plan

  screen = type_keys(edit app, "b")
  expect screens.read_grid(screen, "Larks") == ["red Rococo shoes"]
  expect screens.read_cast(screen, "Larks")[bride].pieces[2] == "red Rococo"
  section = screens.read_rack(screen)[0]
  expect section.facing == "Larks" and section.garments[0] == "green Deco hat"
  expect screen.contains("28 in the trunk")
}

// Follows every hint in a game between two people. Returns the app at the start of the last turn,
// if the Larks win on it by a hint that names a hook.
fn before_winning_hint(seed: Int) -> App? {
  var app = started(seed)
  while not app.game.is_over() {
    if app.game.turn == 0
        and hints.find(app.game) is some(Hint { pick: some(_), plan })
        and finished_roles(plan).size == cast_size {
      return app
    }

    is_named = hints.find(app.game)?.pick is not none
    _ = type_keys(edit app, if is_named { "h\r\r" } else { "123\r" })
  }

  none
}

test "a winning hint's draft can be put back, and h then shows the same hint" {
  var app = copy [0, 1, 2, 3].filter_map(before_winning_hint)[0]
  before = copy app.game
  hint = type_keys(edit app, "h")
  _ = type_keys(edit app, "\r")
  expect finished_roles(app.shown_plan()).size == cast_size

  screen = type_keys(edit app, "b")
  expect app.game == before and not app.game.is_over() and app.printouts.is_empty()
  expect screens.read_cast(screen, "Larks")
    == screens.cast_rows(before.wardrobes[0].play, before.wardrobes[0].plan)
  expect type_keys(edit app, "h") == hint
}

test "the trunk's last garment goes back in it, and refills the next draft's hook" {
  var app = copy turns(7, they_dress: false)[29]
  expect type_keys(edit app, "1").contains(" 0 in the trunk")
  facing = racks.place_facing(app.game.turn)
  refill = app.game.rack.garment_at(facing + 1, 0) else panic("the hook wasn't refilled")
  expect type_keys(edit app, "b").contains(" 1 in the trunk")
  expect not app.game.rack.shows(refill)

  hook = each(0..3)
  _ = type_keys(edit app, "{hook + 1}")
  expect app.game.rack.garment_at((facing + hook + 1) % 6, hook) == refill
}

test "with the trunk empty, b turns the rack back past any empty section" {
  var has_skipped = false
  for start in turns(7, they_dress: false)[30..48] {
    for number in 1..=3 {
      var app = copy start
      _ = type_keys(edit app, "{number}")
      if app.spin > number { has_skipped = true }

      screen = type_keys(edit app, "b")
      expect app.game == start.game and screen.contains(" 0 in the trunk")
      expect screens.read_rack(screen) == screens.read_rack(screen_of(start))
    }
  }

  expect has_skipped
}

test "if the last garment is put back, it's no draw until it's taken again and the turn ends" {
  var app = copy turns(7, they_dress: false)[47]
  _ = type_keys(edit app, "123")
  expect app.game.rack.is_bare()
  _ = type_keys(edit app, "b\r")
  expect app.game.phase is :drafting and not app.game.rack.is_bare()
  _ = type_keys(edit app, "123")
  expect app.game.phase is :dressing
  expect type_keys(edit app, "\r").contains("It's a draw.")
}

test "against the computer, the Larks can put back their own draft and not the Owls'" {
  var app = started(7, each(Skill.all), has_notes: each(false, true))
  expect type_keys(edit app, "1b").contains("The Larks put back the red Rococo shoes.")

  // First the Owls have yet to draft, and then they have.
  for typed in ["2\r", " "] {
    _ = type_keys(edit app, typed)
    before = copy app
    _ = type_keys(edit app, "b")
    expect app.game == before.game and app.fitting == before.fitting
    expect app.message == before.message
  }

  taken = app.game.wardrobes[1].garments[0]
  expect type_keys(edit app, " ").contains("The Owls took the {taken.name()}.")
  expect app.game.wardrobes[1].garments == [taken]
}

test "while a box is open, b is like any key that has no use" {
  var app = app_owning("red Tudor hat", "gold Tudor coat")
  _ = type_keys(edit app, "1{each(" ", "h", "?", "q")}")
  expect app.dialog is not :closed

  var twin = copy app
  expect type_keys(edit app, "b") == type_keys(edit twin, "z")
  expect app.game == twin.game and app.game.phase is :dressing
}

test "b says why a draft that struck a note stands, and changes nothing" {
  game = samples.owls_hoarding(
    "{three_red_hats}, gold Tudor coat",
    "red Tudor hat, gold Deco hat, green Deco hat",
  )
  var app = app_at(game)
  expect type_keys(edit app, "2b").contains("The Owls put back the gold Deco hat.")

  // The fourth red hat is taken and something is tried on, by hand or by following a hint.
  _ = type_keys(edit app, each("1 1", "h\r"))
  before = copy app
  screen = type_keys(edit app, "b")
  expect screen.contains("That draft struck a director's note, so it can't be put back.")
  expect screen.contains("Struck: The Queen wears red")
  expect app.game == before.game and app.fitting == before.fitting and app.fitting != empty_plan
}
