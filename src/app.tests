import ./screens {
  after_keys, lose_game, screen_of, started, turns, type_keys, useful_keys, won_by,
}

test "once a game is over, no three keys change it or its printed plan" {
  drawn = turns(1, they_dress: false).last() else panic("a game has turns")
  end = each(won_by(0), won_by(1), drawn)
  for first in useful_keys {
    for second in useful_keys {
      var app = copy end
      app.press(first)
      app.press(second)
      for third in useful_keys {
        var last = copy app
        last.press(third)
        expect last.game == end.game and last.printouts == end.printouts
      }
    }
  }
}

test "a key takes at most one garment, from the section facing the company, and only b returns one" (
  seed: Int,
) {
  var app = started(seed), rng = random.new(seed)
  var turn_start = copy app.game
  for _ in 0..300 {
    before = copy app.game
    key = useful_keys[rng.below(useful_keys.size)]
    puts_back = key == :char('b') and app.dialog is :closed and before.phase is :dressing
    app.press(key)
    (seat, other) = (before.turn, 1 - before.turn)
    expect app.game.wardrobes[other] == before.wardrobes[other]
    if puts_back {
      expect app.game == turn_start
      continue
    }

    taken = app.game.wardrobes[seat].garments[before.wardrobes[seat].garments.size..]
    if taken.is_empty() {
      expect app.game.rack == before.rack
    } else {
      expect before.phase is :drafting and taken.size == 1
      expect [0, 1, 2].any(hook => before.rack.offer(seat, hook) == taken[0])
    }

    if app.game.turn != seat { expect before.phase is :dressing }
    if before.phase is :dressing and app.game.phase is not :dressing {
      expect app.game.wardrobes[seat].garments.size == turn_start.wardrobes[seat].garments.size + 1
      turn_start = app.game
    }
  }
}

test "a note that the last draft of a game struck isn't announced in the next game" {
  var app = App { ..won_by(0), just_struck: ["The Queen wears red"] }
  expect not type_keys(edit app, "n3").contains("Struck")
}

// Reads the note beside each role of both casts, with the Larks' first.
fn notes_shown(take app: App) -> List<List<Text>> {
  var shown = app
  views = [screen_of(shown), type_keys(edit shown, "\t")]
  [0, 1].map(seat => {
    screen = views[if seat == shown.game.turn { 0 } else { 1 }]
    screens.read_notes(screen, games.company_names[seat])[..cast_size].list()
  })
}

test "with seed 2246, the Larks' Page wears red and the Owls' Thief wears blue" {
  app = after_keys(2246, "d3")
  expect app.game.wardrobes.map(wardrobe => "{wardrobe.play.name(4)}") == ["Page", "Thief"]
  expect notes_shown(app).map(notes => notes[4]) == ["red", "blue"]
}

test "when play begins, the two casts show different colors and periods, whoever goes first" (
  seed: Int,
) {
  var app = App { ..App.new(seed), has_notes: true }
  first = each(0..2)
  if first == 1 { app.deal_again() }
  app.press(:char(each('1', '2', '3')))
  expect app.game.turn == first

  casts = notes_shown(app)
  for names in [["red", "gold", "green", "blue"], ["Greek", "Tudor", "Rococo", "Deco"]] {
    shown = casts.map(notes => notes.filter(note => names.any(name => name == note)))
    expect shown[0].size == 1 and shown[1].size == 1 and shown[0] != shown[1]
  }
}

test "if two notes together leave a company unable to win, neither is struck and it's a draw" {
  // The Owls' Empress and Thief share a scene, and end up both needing the red Deco coat.
  app = after_keys(206, "d2{lose_game}")
  expect app.game.phase is :drawn and finished_roles(app.game.wardrobes[1].plan).size == 5
  expect app.game.wardrobes[1].play.notes_in_force()
    == ["The Empress wears red", "The Thief wears Deco"]
}
