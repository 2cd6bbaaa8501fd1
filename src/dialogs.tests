import ./dresser
import ./games { company_names }
import ./samples { costume_of, fool, herald, queen, usurper }
import ./screens { CastRow, app_at, cast_rows, read_cast, read_marks, turns, type_keys, windows }

// The Larks have taken the shoes that the Fool needs, and are trying on pieces that are in the way.
fn with_wrong_fitting() -> App {
  var app = screens.app_owning("red Tudor hat, red Deco coat, blue Greek hat", "gold Tudor shoes")
  _ = type_keys(edit app, "1")
  app.fitting[queen] = costume_of("red Tudor hat")
  app.fitting[usurper] = costume_of("gold Tudor shoes")
  app.fitting[herald] = costume_of("blue Greek hat, red Deco coat")
  app
}

test "a hint marks what's put on, changed and taken off, down to the sixth role" {
  var app = with_wrong_fitting()
  screen = type_keys(edit app, "h", each(windows))
  expect read_marks(screen, "After") == ["-..", "..-", "...", "*..", "...", "+.+"]
  expect read_cast(screen, "After")[fool].pieces == ["red Tudor", "", "gold Tudor"]
  expect screen.contains("+ put on    * changed    - taken off")
  expect screen.contains("Newly dressed: Herald, Fool ")

  // The cast that the marks compare it with is still in sight.
  expect read_cast(screen, "Larks")[herald].pieces == ["blue Greek", "red Deco", ""]
}

// The marks that belong between two pictures of a cast.
fn marks_between(now: [CastRow], after: [CastRow]) -> List<Text> {
  plays.roles.map(
    role => [0, 1, 2]
      .map(at => {
        (was, will_be) = (now[role].pieces[at], after[role].pieces[at])
        if was == will_be { return "." }
        if was.starts_with("_") { "+" } else if will_be.starts_with("_") { "-" } else { "*" }
      })
      .join("")
  )
}

test "in any window, a hint shows all that following it lays down, and marks each change" {
  (window, has_notes) = (each(windows), each(false, true))
  var marks_seen = ""
  for seed in 0..6 {
    var apps = turns(seed, they_dress: true, has_notes: has_notes)
    for edit app in apps {
      seat = app.game.turn
      before = app.game.wardrobes[seat]
      screen = type_keys(edit app, "h", window)
      :hint(Hint { pick: some(pick), .. }) = app.dialog else continue

      _ = type_keys(edit app, "\r\r", window)
      after = app.game.wardrobes[seat]
      expect app.game.phase is not :dressing and after.garments == before.garments + [pick.garment]
      verb = if pick.garment.name().ends_with("shoes") { "complete" } else { "completes" }
      expect screen.contains("The {pick.garment.name()} on hook {pick.hook + 1} {verb} a costume.")

      (now, shown) = (read_cast(screen, company_names[seat]), read_cast(screen, "After"))
      expect now == cast_rows(before.play, before.plan)
      expect shown == cast_rows(after.play, after.plan)

      newcomers = plays.roles.filter(role => now[role].status == "" and shown[role].status != "")
      expect screen.contains("Newly dressed: {newcomers.map(role => now[role].name).join(", ")} ")

      marks = read_marks(screen, "After")
      expect marks == marks_between(now, shown)

      marks_seen.add(marks.join(""))
    }
  }

  expect marks_seen.contains("+") and marks_seen.contains("*")
}

test "h says that no more can be dressed only when that's so" (seed: Int) {
  set_time_limit(120s)
  var apps = turns(seed, they_dress: true)
  for edit app in apps {
    if app.game.is_over() { continue }
    for key in ['1', '2', '3'] { app.press(:char(key)) }
    fullest = dresser.fullest_plan(app.wardrobe())

    // The player works toward the fullest plan, a role at a time.
    for role in plays.roles {
      app.fitting[role] = fullest[role]
      var asked = copy app
      asked.press(:char('h'))
      if wardrobes.finished_roles(app.fitting).size < wardrobes.finished_roles(fullest).size {
        expect asked.dialog is :hint(_)
      } else if app.fitting == fullest {
        expect asked.dialog is :closed
      }
    }
  }
}

test "with nothing to hint at, h speaks of the rack only before the draft" {
  var app = screens.started(1)
  expect type_keys(edit app, "h").contains("None of these garments completes")
  expect type_keys(edit app, "1h").contains("No rearrangement completes")
}

test "a hint that's closed changes nothing" {
  var app = with_wrong_fitting()
  before = app
  _ = type_keys(edit app, "h")
  _ = type_keys(edit app, each(screens.escape, "h", "q"))
  expect app.dialog is :closed and app.game == before.game and app.fitting == before.fitting
}

test "a hint that needs no garment can be laid down whichever one is taken" {
  var app = screens.app_owning(
    "red Tudor hat, red Deco coat",
    "red Greek coat, gold Greek shoes, blue Greek hat",
  )
  screen = type_keys(edit app, "h", each(windows))
  :hint(hint) = app.dialog else panic("there's no hint")
  expect read_cast(screen, "After") == cast_rows(samples.crown, hint.plan)

  _ = type_keys(edit app, "\r{each(1..4)}")
  expect app.wardrobe().fault(hint.plan) is none
}

test "the computer's rearrangement is shown and marked before it's laid down" {
  var app = screens.started(1, :apprentice, has_notes: each(false, true))
  while not app.game.is_over() {
    _ = type_keys(edit app, "123\r")
    now = cast_rows(app.wardrobe().play, app.wardrobe().plan)
    screen = type_keys(edit app, " ")
    _ = type_keys(edit app, " ")

    shown = read_cast(screen, "Owls")
    expect shown == cast_rows(app.game.wardrobes[1].play, app.game.wardrobes[1].plan)
    expect read_marks(screen, "Owls") == marks_between(now, shown)
  }
}

test "the picker's numbers and highlight say which garment a key puts on, even when it has scrolled" {
  hats = garments.deck()[..16].list()
  var app = app_at(samples.game_owning(hats[..15], hats[15..]))
  steps = each(0, 5, 13, 15)
  screen = type_keys(edit app, "1 {screens.down.repeat(steps)}")
  expect screens.highlight(app).2 == hats[steps].name()
  expect screen.contains("↓ more") == not screen.contains("│   {hats[15].name()}")

  var chosen = copy app
  chosen.press(:enter)
  expect chosen.fitting[queen].hat == hats[steps].look

  for number in max(steps - 10, 1)..=9 {
    chosen = copy app
    _ = type_keys(edit chosen, "{number}")
    hat = chosen.fitting[queen].garment(:hat) else panic("{number} put nothing on")
    expect screen.contains("│ {number} {hat.name()}")
  }
}

test "the picker warns of just the garments that wouldn't match" {
  var app = screens.app_owning("red Deco coat, blue Deco hat, blue Greek hat", "red Tudor hat")
  _ = type_keys(edit app, "1")
  app.fitting[queen] = costume_of("red Deco coat")
  warned = type_keys(edit app, " ").lines().filter(line => line.contains("mismatch"))
  expect warned.size == 1 and warned[0].contains("blue Greek hat")
}

test "the picker names just those who then lose a garment, or else those who share it" {
  hatted: List<Role> = [queen, usurper, samples.ghost, herald, fool]
  (wearer, role) = (each(hatted), each(hatted))
  var app = screens.app_owning("red Tudor hat", "red Greek shoes")
  _ = type_keys(edit app, "1")
  app.fitting[wearer] = costume_of("red Tudor hat")
  (app.role, app.kind) = (role, :hat)

  screen = type_keys(edit app, " ")
  note = screens.cell(screen.lines()[screens.row_of(screen, "1 red Tudor hat")], 24, 54)
  _ = type_keys(edit app, " ")
  name = samples.crown.name(wearer)
  if app.fitting[wearer].hat is none {
    expect note == "taken from {name}" and app.message == "That takes the hat from the {name}."
  } else {
    expect note == if wearer == role { "" } else { "shared with {name}" }
  }
}

test "a fitting that fills the blanks but couldn't be laid down still gets a hint" {
  var app = with_wrong_fitting()
  app.fitting[queen] = garments.Costume {}
  app.fitting[fool] = costume_of("red Tudor hat, gold Tudor shoes")
  app.fitting[usurper] = garments.Costume {}
  expect type_keys(edit app, "h").contains("Newly dressed: Herald, Fool")
}

test "a hint says that shoes complete a costume" {
  var app = screens.app_owning("red Tudor hat", "gold Tudor shoes, blue Deco coat, red Deco hat")
  expect type_keys(edit app, "h").contains("The gold Tudor shoes on hook 1 complete a costume.")
}

test "the picker marks just the garments that would break the role's note, beside its other warnings" {
  var app = screens.app_owning(
    "blue Greek coat, blue Greek shoes, red Deco coat, gold Tudor shoes",
    "red Greek hat",
    samples.directed_crown,
  )
  _ = type_keys(edit app, "1")
  app.fitting[queen] = costume_of("red Greek hat")
  app.fitting[usurper] = costume_of("gold Tudor shoes")

  cases: List<(Role, garments.Kind, List<Text>)> = [
    (queen, :coat, ["red Deco coat", "blue Greek coat not red"]),
    (
      queen,
      :shoes,
      ["gold Tudor shoes mismatch not red taken from Usurper", "blue Greek shoes not red"],
    ),
    (fool, :shoes, ["gold Tudor shoes taken from Usurper", "blue Greek shoes not Tudor"]),
    (herald, :coat, ["red Deco coat", "blue Greek coat"]),
  ]
  (role, kind, rows) = each(cases)
  (app.role, app.kind) = (role, kind)
  screen = type_keys(edit app, " ")
  expect screen.lines()[2..4].map(line => screens.cell(line, 4, 74).words().list().join(" "))
    == rows
}

test "the rules explain the notes, and fit inside their box in any window" {
  var app = App.new(1)
  screen = type_keys(edit app, "?", each(windows))
  inside = screen.lines().filter(line => line.count("│") == 2)
  expect rule_lines.all(((_, rule)) => inside.any(line => line.contains(rule)))
  expect ["director's notes", "struck (✗)", "straight on"].all(words => screen.contains(words))
}

test "the rules list b" {
  var app = App.new(1)
  expect type_keys(edit app, "?", each(windows)).contains(" b       put back this turn's garment")
}
