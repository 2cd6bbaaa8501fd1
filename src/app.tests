import ./screens { started, turns, useful_keys, won_by }

test "once a game is over, no three keys change it or its printed plan" {
  drawn = turns(1, they_dress: false).last() else panic("a game has turns")
  end = each(won_by(0), won_by(1), drawn)
  for first in useful_keys {
    for second in useful_keys {
      var app = copy end
      app.press(first)
      app.press(second)
      for third in useful_keys {
        var last = copy app
        last.press(third)
        expect last.game == end.game and last.printouts == end.printouts
      }
    }
  }
}

test "a key takes at most one garment, from the section facing the company, and only b returns one" (
  seed: Int,
) {
  var app = started(seed), rng = random.new(seed)
  var turn_start = copy app.game
  for _ in 0..300 {
    before = copy app.game
    key = useful_keys[rng.below(useful_keys.size)]
    puts_back = key == :char('b') and app.dialog is :closed and before.phase is :dressing
    app.press(key)
    (seat, other) = (before.turn, 1 - before.turn)
    expect app.game.wardrobes[other] == before.wardrobes[other]
    if puts_back {
      expect app.game == turn_start
      continue
    }

    taken = app.game.wardrobes[seat].garments[before.wardrobes[seat].garments.size..]
    if taken.is_empty() {
      expect app.game.rack == before.rack
    } else {
      expect before.phase is :drafting and taken.size == 1
      expect [0, 1, 2].any(hook => before.rack.offer(seat, hook) == taken[0])
    }

    if app.game.turn != seat { expect before.phase is :dressing }
    if before.phase is :dressing and app.game.phase is not :dressing {
      expect app.game.wardrobes[seat].garments.size == turn_start.wardrobes[seat].garments.size + 1
      turn_start = app.game
    }
  }
}
