import ./samples { costume_of, fool, herald, queen, usurper }
import ./screens {
  app_at, app_owning, cast_rows, marks_between, read_cast, read_marks, started, type_keys, windows,
}

test "the computer's rearrangement is shown and marked before it's laid down" {
  var app = started(1, :apprentice, has_notes: each(false, true))
  while not app.game.is_over() {
    _ = type_keys(edit app, "123\r")
    now = cast_rows(app.wardrobe().play, app.wardrobe().plan)
    screen = type_keys(edit app, " ")
    _ = type_keys(edit app, " ")

    shown = read_cast(screen, "Owls")
    expect shown == cast_rows(app.game.wardrobes[1].play, app.game.wardrobes[1].plan)
    expect read_marks(screen, "Owls") == marks_between(now, shown)
  }
}

test "the picker's numbers and highlight say which garment a key puts on, even when it has scrolled" {
  hats = garments.deck()[..16].list()
  var app = app_at(samples.game_owning(hats[..15], hats[15..]))
  steps = each(0, 5, 13, 15)
  screen = type_keys(edit app, "1 {screens.down.repeat(steps)}")
  expect screens.highlight(app).2 == hats[steps].name()
  expect screen.contains("↓ more") == not screen.contains("│   {hats[15].name()}")

  var chosen = copy app
  chosen.press(:enter)
  expect chosen.fitting[queen].hat == hats[steps].look

  for number in max(steps - 10, 1)..=9 {
    chosen = copy app
    _ = type_keys(edit chosen, "{number}")
    hat = chosen.fitting[queen].garment(:hat) else panic("{number} put nothing on")
    expect screen.contains("│ {number} {hat.name()}")
  }
}

test "the picker warns of just the garments that wouldn't match" {
  var app = app_owning("red Deco coat, blue Deco hat, blue Greek hat", "red Tudor hat")
  _ = type_keys(edit app, "1")
  app.fitting[queen] = costume_of("red Deco coat")
  warned = type_keys(edit app, " ").lines().filter(line => line.contains("mismatch"))
  expect warned.size == 1 and warned[0].contains("blue Greek hat")
}

test "the picker names just those who then lose a garment, or else those who share it" {
  hatted: List<Role> = [queen, usurper, samples.ghost, herald, fool]
  (wearer, role) = (each(hatted), each(hatted))
  var app = app_owning("red Tudor hat", "red Greek shoes")
  _ = type_keys(edit app, "1")
  app.fitting[wearer] = costume_of("red Tudor hat")
  (app.role, app.kind) = (role, :hat)

  screen = type_keys(edit app, " ")
  note = screens.cell(screen.lines()[screens.row_of(screen, "1 red Tudor hat")], 24, 54)
  _ = type_keys(edit app, " ")
  name = samples.crown.name(wearer)
  if app.fitting[wearer].hat is none {
    expect note == "taken from {name}" and app.message == "That takes the hat from the {name}."
  } else {
    expect note == if wearer == role { "" } else { "shared with {name}" }
  }
}

test "the picker marks just the garments that would break the role's note, beside its other warnings" {
  var app = app_owning(
    "blue Greek coat, blue Greek shoes, red Deco coat, gold Tudor shoes",
    "red Greek hat",
    samples.directed_crown,
  )
  _ = type_keys(edit app, "1")
  app.fitting[queen] = costume_of("red Greek hat")
  app.fitting[usurper] = costume_of("gold Tudor shoes")

  cases: List<(Role, garments.Kind, List<Text>)> = [
    (queen, :coat, ["red Deco coat", "blue Greek coat not red"]),
    (
      queen,
      :shoes,
      ["gold Tudor shoes mismatch not red taken from Usurper", "blue Greek shoes not red"],
    ),
    (fool, :shoes, ["gold Tudor shoes taken from Usurper", "blue Greek shoes not Tudor"]),
    (herald, :coat, ["red Deco coat", "blue Greek coat"]),
  ]
  (role, kind, rows) = each(cases)
  (app.role, app.kind) = (role, kind)
  screen = type_keys(edit app, " ")
  expect screen.lines()[2..4].map(line => screens.cell(line, 4, 74).words().list().join(" "))
    == rows
}

test "the rules explain the notes, and fit inside their box in any window" {
  var app = App.new(1)
  screen = type_keys(edit app, "?", each(windows))
  inside = screen.lines().filter(line => line.count("│") == 2)
  expect rule_lines.all(((_, rule)) => inside.any(line => line.contains(rule)))
  expect ["director's notes", "struck (✗)", "straight on"].all(words => screen.contains(words))
}

test "the rules list b" {
  var app = App.new(1)
  expect type_keys(edit app, "?", each(windows)).contains(" b       put back this turn's garment")
}
