import ./screens { turns }

// Returns the app just after this company has won a game between two people.
fn won_by(seat: Seat) -> App {
  for seed in 0..20 {
    end = turns(seed, they_dress: true).last() else continue
    if end.game.phase is :won and end.game.turn == seat { return end }
  }

  panic("seat {seat} won none of those games")
}

test "the wardrobe plan names the company that won, and has its play and its costumes" {
  (seat, company) = each((0, "Larks"), (1, "Owls"))
  var app = won_by(seat)
  winner = app.game.wardrobes[seat]
  expect app.message == "Curtain up! The {company} have dressed their whole cast."
  expect app.printouts == [printout.wardrobe_plan(winner, company)]

  screen = screens.type_keys(edit app, "p", each(screens.windows))
  expect screen.contains("WARDROBE PLAN: {winner.play.script.title}")
  expect screen.contains("The {company} dress 6 roles")
}

test "each line of the wardrobe plan can be read in full, in any window" {
  var app = won_by(each(0..2))
  window = each(screens.windows)
  top = screens.type_keys(edit app, "p", window)
  bottom = screens.type_keys(edit app, screens.down.repeat(40), window)
  expect app.printouts[0].lines().all(line => top.contains(line) or bottom.contains(line))
  expect screens.type_keys(edit app, screens.up.repeat(40), window) == top
  expect screens.type_keys(edit app, "\x1b[F", window) == bottom  // End
  expect screens.type_keys(edit app, "\x1b[H", window) == top     // Home
}

test "the wardrobe plan says that there's more until it can scroll no further" {
  var app = won_by(0)
  window = each(screens.windows)
  var screen = screens.type_keys(edit app, "p", window)
  for _ in 0..20 {
    next = screens.type_keys(edit app, screens.down, window)
    expect screen.contains("↓ more") == (next != screen)
    screen = next
  }
}

test "after a second win, p shows the second plan, and both are kept to be printed" {
  first = won_by(0)
  var app = copy first
  for key in ['n', '2'] { app.press(:char(key)) }
  _ = screens.type_keys(edit app, "123\r  ".repeat(24))
  second = printout.wardrobe_plan(app.game.wardrobes[1], "Owls")
  expect app.printouts == [first.printouts[0], second]
  expect app.printout_lines().join("\n") == second
}

// Each key that does something somewhere, but for n, which deals again.
const keys: List<Key> = [
  :char('1'),
  :char('2'),
  :char('3'),
  :char(' '),
  :char('h'),
  :char('x'),
  :char('u'),
  :char('p'),
  :char('d'),
  :char('q'),
  :char('?'),
  :enter,
  :tab,
  :escape,
  :backspace,
  :delete,
  :up,
  :down,
  :left,
  :right,
  :home,
  :end,
  :page_up,
  :page_down,
]

test "once a game is over, no three keys change it or its printed plan" {
  drawn = turns(1, they_dress: false).last() else panic("a game has turns")
  end = each(won_by(0), won_by(1), drawn)
  for first in keys {
    for second in keys {
      var app = copy end
      app.press(first)
      app.press(second)
      for third in keys {
        var last = copy app
        last.press(third)
        expect last.game == end.game and last.printouts == end.printouts
      }
    }
  }
}

test "a key takes at most one garment, from the section that faces the company to play" (
  seed: Int,
) {
  var app = screens.started(seed), rng = random.new(seed)
  for _ in 0..300 {
    before = copy app.game
    app.press(keys[rng.below(keys.size)])
    (seat, other) = (before.turn, 1 - before.turn)
    expect app.game.wardrobes[other] == before.wardrobes[other]

    taken = app.game.wardrobes[seat].garments[before.wardrobes[seat].garments.size..]
    if taken.is_empty() {
      expect app.game.rack == before.rack
    } else {
      expect before.phase is :drafting and taken.size == 1
      expect [0, 1, 2].any(hook => before.rack.offer(seat, hook) == taken[0])
    }

    if app.game.turn != seat { expect before.phase is :dressing }
  }
}

test "a note that the last draft of a game struck isn't announced in the next game" {
  var app = App { ..won_by(0), just_struck: ["The Queen wears red"] }
  expect not screens.type_keys(edit app, "n3").contains("Struck")
}

fn after_keys(seed: Int, typed: Str) -> App {
  var app = App.new(seed)
  _ = screens.type_keys(edit app, typed)
  app
}

fn App.notes(self) -> List<plays.Notes> { @game.wardrobes.map(wardrobe => wardrobe.play.notes) }

test "d turns the notes on and off, and seed 7 deals the same play and rack either way" {
  presses = each(0..4)
  var app = after_keys(7, "d".repeat(presses))
  is_on = presses % 2 == 1
  expect screens.screen_of(app).contains("Director's notes: {if is_on { "on" } else { "off" }}")

  screen = screens.type_keys(edit app, "3")
  expect screen.contains("Larks ○○○○○○ A Wedding at Sea")
  expect screens.read_rack(screen)[0].garments
    == ["red Rococo shoes", "green Deco coat", "gold Tudor coat"]
  expect app.game.wardrobes.all(wardrobe => wardrobe.play.has_notes() == is_on)
  expect app.game == after_keys(7, if is_on { "d3" } else { "3" }).game
}

test "the choice carries into the next game, whose deal doesn't depend on the last one's notes" {
  seed = each(0..4)
  to_menu = "{"123\r".repeat(48)}n"
  without = after_keys(seed, "3{to_menu}3")
  carried = after_keys(seed, "d3{to_menu}3")
  expect carried.game == after_keys(seed, "3{to_menu}d3").game
  expect without.game == after_keys(seed, "d3{to_menu}d3").game

  expect carried.notes() != without.notes() and carried.notes() != after_keys(seed, "d3").notes()
  expect carried.game.rack == without.game.rack
  for seat, wardrobe in carried.game.wardrobes {
    expect plays.Play { ..wardrobe.play, notes: plays.Notes {} }
      == without.game.wardrobes[seat].play
  }
}

test "d does nothing once a game has begun" {
  start = each("3", "d3")
  expect after_keys(1, "{start}d").game == after_keys(1, start).game
  expect after_keys(1, "{start}d").has_notes == after_keys(1, start).has_notes
}
