import ./screens { cast_rows, marks_between, read_cast, read_marks, started, type_keys, windows }

test "the computer's rearrangement is shown and marked before it's laid down" {
  var app = started(1, :apprentice, has_notes: each(false, true))
  while not app.game.is_over() {
    _ = type_keys(edit app, "123\r")
    now = cast_rows(app.wardrobe().play, app.wardrobe().plan)
    screen = type_keys(edit app, " ")
    _ = type_keys(edit app, " ")

    shown = read_cast(screen, "Owls")
    expect shown == cast_rows(app.game.wardrobes[1].play, app.game.wardrobes[1].plan)
    expect read_marks(screen, "Owls") == marks_between(now, shown)
  }
}

test "the rules explain the notes, and fit inside their box in any window" {
  var app = App.new(1)
  screen = type_keys(edit app, "?", each(windows))
  inside = screen.lines().filter(line => line.count("│") == 2)
  expect rule_lines.all(((_, rule)) => inside.any(line => line.contains(rule)))
  expect ["director's notes", "struck (✗)", "straight on"].all(words => screen.contains(words))
}

test "the rules list b" {
  var app = App.new(1)
  expect type_keys(edit app, "?", each(windows)).contains(" b       put back this turn's garment")
}
