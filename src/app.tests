import ./samples { cards, costume_of, three_red_hats }
import ./screens {
  after_keys, app_at, app_owning, lose_game, screen_of, started, turns, type_keys, useful_keys,
  won_by,
}

test "once a game is over, no three keys change it or its printed plan" {
  drawn = turns(1, they_dress: false).last() else panic("a game has turns")
  end = each(won_by(0), won_by(1), drawn)
  for first in useful_keys {
    for second in useful_keys {
      var app = copy end
      app.press(first)
      app.press(second)
      for third in useful_keys {
        var last = copy app
        last.press(third)
        expect last.game == end.game and last.printouts == end.printouts
      }
    }
  }
}

test "a key takes at most one garment, from the section facing the company, and only b returns one" (
  seed: Int,
) {
  var app = started(seed), rng = random.new(seed)
  var turn_start = copy app.game
  for _ in 0..300 {
    before = copy app.game
    key = useful_keys[rng.below(useful_keys.size)]
    puts_back = key == :char('b') and app.dialog is :closed and before.phase is :dressing
    app.press(key)
    (seat, other) = (before.turn, 1 - before.turn)
    expect app.game.wardrobes[other] == before.wardrobes[other]
    if puts_back {
      expect app.game == turn_start
      continue
    }

    taken = app.game.wardrobes[seat].garments[before.wardrobes[seat].garments.size..]
    if taken.is_empty() {
      expect app.game.rack == before.rack
    } else {
      expect before.phase is :drafting and taken.size == 1
      expect [0, 1, 2].any(hook => before.rack.offer(seat, hook) == taken[0])
    }

    if app.game.turn != seat { expect before.phase is :dressing }
    if before.phase is :dressing and app.game.phase is not :dressing {
      expect app.game.wardrobes[seat].garments.size == turn_start.wardrobes[seat].garments.size + 1
      turn_start = app.game
    }
  }
}

test "a note that the last draft of a game struck isn't announced in the next game" {
  var app = App { ..won_by(0), just_struck: ["The Queen wears red"] }
  expect not type_keys(edit app, "n3").contains("Struck")
}

// With seed 7, the Larks play A Wedding at Sea.
const bride = 0

test "b puts the garment back, drops what was tried on, and shows the table as it was dealt" {
  var app = started(7)
  dealt = screen_of(app)
  expect type_keys(edit app, "1 1").contains("blue Deco shoes")
  expect app.shown_plan()[bride] == costume_of("red Rococo shoes")

  for message in ["The Larks put back the red Rococo shoes.", "There's nothing to put back."] {
    screen = type_keys(edit app, "b")
    expect screen == dealt.replace("The Larks go first.", message)
    expect screen.contains("30 in the trunk") and screens.read_grid(screen, "Larks") == []
    expect app.game == started(7).game and app.shown_plan() == empty_plan
  }

  _ = type_keys(edit app, "1")
  expect app.shown_plan() == empty_plan
}

test "drafts that were put back make no difference to the turn" {
  var app = started(7), direct = started(7)
  screen = type_keys(edit app, "1b2b3\r")
  expect screen == type_keys(edit direct, "3\r") and app.game == direct.game
  expect app.game.wardrobes[0].garments == cards("gold Tudor coat")
  expect screen.contains("29 in the trunk")
  expect screens.read_rack(screen)[3].garments
    == ["red Rococo shoes", "green Deco coat", "blue Deco shoes"]
}

test "a turn that has ended can't be taken back" {
  var app = after_keys(7, "31\r")
  ended = copy app.game
  expect type_keys(edit app, "b").contains("There's nothing to put back.")
  expect app.game == ended and app.game.turn == 1
  expect app.game.wardrobes[0].garments == cards("red Rococo shoes")
}

test "b brings back the costumes that were laid down" {
  var app = after_keys(7, "31 1\r1\r1{screens.left}x")
  expect app.wardrobe().garments == cards("red Rococo shoes, green Deco hat")
  expect app.shown_plan() == empty_plan

  screen = type_keys(edit app, "b")
  expect screens.read_grid(screen, "Larks") == ["red Rococo shoes"]
  expect screens.read_cast(screen, "Larks")[bride].pieces[2] == "red Rococo"
  section = screens.read_rack(screen)[0]
  expect section.facing == "Larks" and section.garments[0] == "green Deco hat"
  expect screen.contains("28 in the trunk")
}

// Follows every hint in a game between two people. Returns the app at the start of the last turn,
// if the Larks win on it by a hint that names a hook.
fn before_winning_hint(seed: Int) -> App? {
  var app = started(seed)
  while not app.game.is_over() {
    if app.game.turn == 0
        and hints.find(app.game) is some(Hint { pick: some(_), plan })
        and finished_roles(plan).size == cast_size {
      return app
    }

    is_named = hints.find(app.game)?.pick is not none
    _ = type_keys(edit app, if is_named { "h\r\r" } else { "123\r" })
  }

  none
}

test "a winning hint's draft can be put back, and h then shows the same hint" {
  var app = copy [0, 1, 2, 3].filter_map(before_winning_hint)[0]
  before = copy app.game
  hint = type_keys(edit app, "h")
  _ = type_keys(edit app, "\r")
  expect finished_roles(app.shown_plan()).size == cast_size

  screen = type_keys(edit app, "b")
  expect app.game == before and not app.game.is_over() and app.printouts.is_empty()
  expect screens.read_cast(screen, "Larks")
    == screens.cast_rows(before.wardrobes[0].play, before.wardrobes[0].plan)
  expect type_keys(edit app, "h") == hint
}

test "the trunk's last garment goes back in it, and refills the next draft's hook" {
  var app = copy turns(7, they_dress: false)[29]
  expect type_keys(edit app, "1").contains(" 0 in the trunk")
  facing = racks.place_facing(app.game.turn)
  refill = app.game.rack.garment_at(facing + 1, 0) else panic("the hook wasn't refilled")
  expect type_keys(edit app, "b").contains(" 1 in the trunk")
  expect not app.game.rack.shows(refill)

  hook = each(0..3)
  _ = type_keys(edit app, "{hook + 1}")
  expect app.game.rack.garment_at((facing + hook + 1) % 6, hook) == refill
}

test "with the trunk empty, b turns the rack back past any empty section" {
  var has_skipped = false
  for start in turns(7, they_dress: false)[30..48] {
    for number in 1..=3 {
      var app = copy start
      _ = type_keys(edit app, "{number}")
      if app.spin > number { has_skipped = true }

      screen = type_keys(edit app, "b")
      expect app.game == start.game and screen.contains(" 0 in the trunk")
      expect screens.read_rack(screen) == screens.read_rack(screen_of(start))
    }
  }

  expect has_skipped
}

test "if the last garment is put back, it's no draw until it's taken again and the turn ends" {
  var app = copy turns(7, they_dress: false)[47]
  _ = type_keys(edit app, "123")
  expect app.game.rack.is_bare()
  _ = type_keys(edit app, "b\r")
  expect app.game.phase is :drafting and not app.game.rack.is_bare()
  _ = type_keys(edit app, "123")
  expect app.game.phase is :dressing
  expect type_keys(edit app, "\r").contains("It's a draw.")
}

test "against the computer, the Larks can put back their own draft and not the Owls'" {
  var app = started(7, each(Skill.all), has_notes: each(false, true))
  expect type_keys(edit app, "1b").contains("The Larks put back the red Rococo shoes.")

  // First the Owls have yet to draft, and then they have.
  for typed in ["2\r", " "] {
    _ = type_keys(edit app, typed)
    before = copy app
    _ = type_keys(edit app, "b")
    expect app.game == before.game and app.fitting == before.fitting
    expect app.message == before.message
  }

  taken = app.game.wardrobes[1].garments[0]
  expect type_keys(edit app, " ").contains("The Owls took the {taken.name()}.")
  expect app.game.wardrobes[1].garments == [taken]
}

test "while a box is open, b is like any key that has no use" {
  var app = app_owning("red Tudor hat", "gold Tudor coat")
  _ = type_keys(edit app, "1{each(" ", "h", "?", "q")}")
  expect app.dialog is not :closed

  var twin = copy app
  expect type_keys(edit app, "b") == type_keys(edit twin, "z")
  expect app.game == twin.game and app.game.phase is :dressing
}

test "b says why a draft that struck a note stands, and changes nothing" {
  game = samples.owls_hoarding(
    "{three_red_hats}, gold Tudor coat",
    "red Tudor hat, gold Deco hat, green Deco hat",
  )
  var app = app_at(game)
  expect type_keys(edit app, "2b").contains("The Owls put back the gold Deco hat.")

  // The fourth red hat is taken and something is tried on, by hand or by following a hint.
  _ = type_keys(edit app, each("1 1", "h\r"))
  before = copy app
  screen = type_keys(edit app, "b")
  expect screen.contains("That draft struck a director's note, so it can't be put back.")
  expect screen.contains("Struck: The Queen wears red")
  expect app.game == before.game and app.fitting == before.fitting and app.fitting != empty_plan
}

// Reads the note beside each role of both casts, with the Larks' first.
fn notes_shown(take app: App) -> List<List<Text>> {
  var shown = app
  views = [screen_of(shown), type_keys(edit shown, "\t")]
  [0, 1].map(seat => {
    screen = views[if seat == shown.game.turn { 0 } else { 1 }]
    screens.read_notes(screen, games.company_names[seat])[..cast_size].list()
  })
}

test "with seed 2246, the Larks' Page wears red and the Owls' Thief wears blue" {
  app = after_keys(2246, "d3")
  expect app.game.wardrobes.map(wardrobe => "{wardrobe.play.name(4)}") == ["Page", "Thief"]
  expect notes_shown(app).map(notes => notes[4]) == ["red", "blue"]
}

test "when play begins, the two casts show different colors and periods, whoever goes first" (
  seed: Int,
) {
  var app = App { ..App.new(seed), has_notes: true }
  first = each(0..2)
  if first == 1 { app.deal_again() }
  app.press(:char(each('1', '2', '3')))
  expect app.game.turn == first

  casts = notes_shown(app)
  for names in [["red", "gold", "green", "blue"], ["Greek", "Tudor", "Rococo", "Deco"]] {
    shown = casts.map(notes => notes.filter(note => names.any(name => name == note)))
    expect shown[0].size == 1 and shown[1].size == 1 and shown[0] != shown[1]
  }
}

test "if two notes together leave a company unable to win, neither is struck and it's a draw" {
  // The Owls' Empress and Thief share a scene, and end up both needing the red Deco coat.
  app = after_keys(206, "d2{lose_game}")
  expect app.game.phase is :drawn and finished_roles(app.game.wardrobes[1].plan).size == 5
  expect app.game.wardrobes[1].play.notes_in_force()
    == ["The Empress wears red", "The Thief wears Deco"]
}
