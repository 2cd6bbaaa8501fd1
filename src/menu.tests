// The menu, the rules that it leads to, and how one game follows another.
import ./app { App }
import ./dialogs { rule_lines }
import ./plays
import ./rival
import ./screens {
  after_keys, draw_game, escape, lose_game, message_on, notes_of, screen_of, started, type_keys,
  windows,
}

test "the menu chooses the rival, and leads to the rules and back" {
  var app = App.new(1)
  (key, computer) =
    each(("1", some(rival.Skill.apprentice)), ("2", some(rival.Skill.master)), ("3", none))
  expect type_keys(edit app, "?").contains("How to play")
  expect type_keys(edit app, "1").contains("ONE WARDROBE, WHOLE CAST")
  expect type_keys(edit app, key).contains("30 in the trunk") and app.computer == computer
}

test "a game opens by saying who goes first, and against the computer which company is yours" {
  (key, message) =
    each(("1", "The Larks go first. You are the Larks."), ("3", "The Larks go first."))
  expect message_on(screen_of(after_keys(7, key))) == message
}

test "the rules explain the notes, and fit inside their box in any window" {
  var app = App.new(1)
  screen = type_keys(edit app, "?", each(windows))
  inside = screen.lines().filter(line => line.count("│") == 2)
  expect rule_lines.all(((_, rule)) => inside.any(line => line.contains(rule)))
  expect ["director's notes", "struck (✗)", "straight on"].all(words => screen.contains(words))
}

test "the rules list b" {
  var app = App.new(1)
  expect type_keys(edit app, "?", each(windows)).contains(" b       put back this turn's garment")
}

test "from the rules, a key goes back to the table of a game that's over, and not to the menu" {
  var app = after_keys(7, "1{lose_game}{escape}")
  table_top = screen_of(app)
  expect table_top.contains("Owls ●●●●●●")
  expect type_keys(edit app, "?").contains("How to play")
  expect type_keys(edit app, "z") == table_top
}

test "d turns the notes on and off, and seed 7 deals the same play and rack either way" {
  presses = each(0..4)
  var app = after_keys(7, "d".repeat(presses))
  is_on = presses % 2 == 1
  expect screen_of(app).contains("Director's notes: {if is_on { "on" } else { "off" }}")

  screen = type_keys(edit app, "3")
  expect screen.contains("Larks ○○○○○○ A Wedding at Sea")
  expect screens.read_rack(screen)[0].garments
    == ["red Rococo shoes", "green Deco coat", "gold Tudor coat"]
  expect app.game.wardrobes.all(wardrobe => wardrobe.play.has_notes() == is_on)
  expect app.game == after_keys(7, if is_on { "d3" } else { "3" }).game
}

test "d does nothing once a game has begun" {
  start = each("3", "d3")
  expect after_keys(1, "{start}d").game == after_keys(1, start).game
  expect after_keys(1, "{start}d").has_notes == after_keys(1, start).has_notes
}

test "n does nothing until the game is over, and then the companies keep alternating" {
  var app = started(1)
  for first in [0, 1, 0] {
    game = app.game
    _ = type_keys(edit app, "n")
    expect app.game == game and game.turn == first
    _ = type_keys(edit app, "{draw_game}n3")
  }
}

test "the other company goes first in the next game, and the last plan is kept" {
  var app = started(1, :apprentice)
  _ = type_keys(edit app, lose_game)
  expect type_keys(edit app, "n3").contains("The Owls go first.")
  expect app.game.rack.trunk_size() == 30 and app.printouts.size == 1
}

test "the choice carries into the next game, whose deal doesn't depend on the last one's notes" {
  seed = each(0..4)
  to_menu = "{draw_game}n"
  without = after_keys(seed, "3{to_menu}3")
  carried = after_keys(seed, "d3{to_menu}3")
  expect carried.game == after_keys(seed, "3{to_menu}d3").game
  expect without.game == after_keys(seed, "d3{to_menu}d3").game

  expect notes_of(carried) != notes_of(without)
    and notes_of(carried) != notes_of(after_keys(seed, "d3"))
  expect carried.game.rack == without.game.rack
  for seat, wardrobe in carried.game.wardrobes {
    expect plays.Play { ..wardrobe.play, notes: plays.Notes {} }
      == without.game.wardrobes[seat].play
  }
}
