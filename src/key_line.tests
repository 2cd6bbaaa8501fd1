// The line at the bottom of the screen that lists the keys.
import random
import ./screens {
  after_keys, draw_game, escape, line_of_keys, lose_game, screen_of, started, to_first_costume,
  turns, type_keys, useful_keys,
}

test "the line of keys has b only while a person is dressing, and fits in 80 columns" {
  var app = started(7, :apprentice)
  expect not type_keys(edit app, "").contains("b put back")
  expect line_of_keys(type_keys(edit app, "1"))
    == "←↑↓→ move  Space put on  x off  u undo  b put back  h hint  Enter end  ? rules"
  expect not type_keys(edit app, "\r ").contains("b put back") and app.game.phase is :dressing
}

test "the line of keys has every key but b after a draft that struck a note, and b again next turn" {
  var app = after_keys(532, "d33\r1\r2\r1\r1\r1\r")
  screen = type_keys(edit app, "3")
  expect screen.contains("The Larks take the red Rococo hat.")
  expect screen.contains("Struck: The Parson wears red")
  expect line_of_keys(screen)
    == "←↑↓→ move  Space put on  x off  u undo  h hint  Enter end  ? rules"
  expect type_keys(edit app, "b")
    .contains("That draft struck a director's note, so it can't be put back.")

  expect line_of_keys(type_keys(edit app, "\r1")).contains("b put back")
  expect type_keys(edit app, "b").contains("The Owls put back the green Deco hat.")
}

test "all through a game, the line of keys lists b exactly when b would put the garment back" (
  seed: Int,
) {
  set_time_limit(120s)
  var rng = random.new(seed)
  for start in turns(seed, they_dress: false, has_notes: true) {
    for hook in ['1', '2', '3'] {
      var app = copy start
      app.press(:char(hook))

      // The player may go on to try something on, open a box or end the turn.
      for _ in 0..rng.below(3) { app.press(useful_keys[rng.below(useful_keys.size)]) }
      is_listed = line_of_keys(screen_of(app)).contains("b put back")
      owned = app.wardrobe().garments.size
      app.press(:char('b'))
      expect is_listed == (app.wardrobe().garments.size < owned)
    }
  }
}

test "the line of keys suits the computer's turn, a hint, the plan, a win and a draw" {
  cases: List<(Text, Text)> = [
    ("11\r", "Space hurry the Owls  q quit"),
    ("{to_first_costume}h", "Enter do it  Esc back"),
    ("1{lose_game}", "↑↓ scroll  Esc see the table  n new game  q quit and print"),
    ("1{lose_game}{escape}", "p wardrobe plan  n new game  Tab other cast  q quit"),
    ("3{draw_game}", "n new game  Tab other cast  q quit"),
  ]
  (keys, line) = each(cases)
  expect line_of_keys(screen_of(after_keys(7, keys))) == line
}
