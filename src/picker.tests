// The picker: which garments it lists, what it warns of, and which one a key puts on.
import ./app { App }
import ./garments
import ./plays { Role }
import ./samples { cards, costume_of, fool, ghost, herald, queen, usurper }
import ./screens {
  after_keys, app_at, app_owning, down, escape, left, right, screen_of, type_keys, up,
  with_queen_fitted,
}
import ./wardrobes { empty_plan }

test "the picker doesn't open if there's nothing to pick" {
  var app = app_owning("red Tudor hat", "red Greek shoes")
  expect type_keys(edit app, "1{down}{down}{down} ").contains("The Herald wears no shoes.")
  expect type_keys(edit app, "{right}{right} ").contains("The Larks have no coat yet.")
}

const hats = garments.deck()[..16].list()

// The Larks own every hat but the one on hook 1.
fn offered_last_hat() -> App { app_at(samples.game_owning(hats[..15], hats[15..])) }

test "the picker scrolls to the last of sixteen hats" {
  var app = offered_last_hat()
  expect type_keys(edit app, "1 {up}").contains("blue Deco hat")
}

test "the picker's numbers and highlight say which garment a key puts on, even when it has scrolled" {
  var app = offered_last_hat()
  steps = each(0, 5, 13, 15)
  screen = type_keys(edit app, "1 {down.repeat(steps)}")
  expect screens.highlight(app).2 == hats[steps].name()
  expect screen.contains("↓ more") == not screen.contains("│   {hats[15].name()}")

  var chosen = copy app
  chosen.press(:enter)
  expect chosen.fitting[queen].hat == hats[steps].look

  for number in max(steps - 10, 1)..=9 {
    chosen = copy app
    _ = type_keys(edit chosen, "{number}")
    hat = chosen.fitting[queen].garment(:hat) else panic("{number} put nothing on")
    expect screen.contains("│ {number} {hat.name()}")
  }
}

test "a key that names no garment does nothing, and q closes the picker without a question" {
  var app = App { ..after_keys(7, "31"), spin: 0 }  // The rack has finished turning.
  table_top = screen_of(app)
  picker = type_keys(edit app, " ")
  expect picker.contains("│ 1 red Rococo shoes") and not picker.contains("│ 2 ")
  for key in ["0", "2", "9", "x"] { expect type_keys(edit app, key) == picker }
  expect type_keys(edit app, "q") == table_top and not app.has_quit
}

test "the picker opens at the garment that the role is wearing" {
  var app = after_keys(7, "31  \r{"1\r".repeat(3)}1 2")
  screen = type_keys(edit app, "{left} ")
  expect screen.contains("Which shoes for the Captain?")
    and screen.contains("│ 2 blue Rococo shoes")
  expect screens.highlight(app).2 == "blue Rococo shoes"
}

test "the picker warns of just the garments that wouldn't match" {
  var app = app_owning("red Deco coat, blue Deco hat, blue Greek hat", "red Tudor hat")
  _ = type_keys(edit app, "1")
  app.fitting[queen] = costume_of("red Deco coat")
  warned = type_keys(edit app, " ").lines().filter(line => line.contains("mismatch"))
  expect warned.size == 1 and warned[0].contains("blue Greek hat")
}

test "the picker says who would share a garment, and who would lose it" {
  var app = with_queen_fitted()
  expect type_keys(edit app, "{down}{down}{down} ").contains("shared with Queen")
  _ = type_keys(edit app, escape)
  expect type_keys(edit app, "{up} ").contains("taken from Queen")
  expect type_keys(edit app, " ").contains("That takes the coat from the Queen.")
  expect app.fitting[queen].coat is none and app.fitting[ghost] == costume_of("red Deco coat")
}

test "the picker names just those who then lose a garment, or else those who share it" {
  hatted: List<Role> = [queen, usurper, ghost, herald, fool]
  (wearer, role) = (each(hatted), each(hatted))
  var app = app_owning("red Tudor hat", "red Greek shoes")
  _ = type_keys(edit app, "1")
  app.fitting[wearer] = costume_of("red Tudor hat")
  (app.role, app.kind) = (role, :hat)

  screen = type_keys(edit app, " ")
  note = screens.cell(screen.lines()[screens.row_of(screen, "1 red Tudor hat")], 24, 54)
  _ = type_keys(edit app, " ")
  name = samples.crown.name(wearer)
  if app.fitting[wearer].hat is none {
    expect note == "taken from {name}" and app.message == "That takes the hat from the {name}."
  } else {
    expect note == if wearer == role { "" } else { "shared with {name}" }
  }
}

test "the picker marks just the garments that would break the role's note, beside its other warnings" {
  var app = app_owning(
    "blue Greek coat, blue Greek shoes, red Deco coat, gold Tudor shoes",
    "red Greek hat",
    samples.directed_crown,
  )
  _ = type_keys(edit app, "1")
  app.fitting[queen] = costume_of("red Greek hat")
  app.fitting[usurper] = costume_of("gold Tudor shoes")

  cases: List<(Role, garments.Kind, List<Text>)> = [
    (queen, :coat, ["red Deco coat", "blue Greek coat not red"]),
    (
      queen,
      :shoes,
      ["gold Tudor shoes mismatch not red taken from Usurper", "blue Greek shoes not red"],
    ),
    (fool, :shoes, ["gold Tudor shoes taken from Usurper", "blue Greek shoes not Tudor"]),
    (herald, :coat, ["red Deco coat", "blue Greek coat"]),
  ]
  (role, kind, rows) = each(cases)
  (app.role, app.kind) = (role, kind)
  screen = type_keys(edit app, " ")
  expect screen.lines()[2..4].map(line => screens.cell(line, 4, 74).words().list().join(" "))
    == rows
}

test "the picker warns that a straight-on would take a garment from a finished costume" {
  blues = cards(samples.blue_set)
  var plan = empty_plan
  plan[usurper] = costume_of(samples.blue_set)
  game = samples.game_owning(blues, cards("gold Deco coat"), plan, samples.directed_crown)
  var app = app_at(game)
  _ = type_keys(edit app, "1")
  (app.role, app.kind) = (ghost, :hat)
  expect type_keys(edit app, " ").contains("taken from Usurper")
  expect type_keys(edit app, " ").contains("That takes the hat from the Usurper.")
  expect type_keys(edit app, "\r").contains("The Usurper's costume was finished.")
}
