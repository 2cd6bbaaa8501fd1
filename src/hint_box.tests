// The hint's box: when h opens it, what it shows, and what following it does. hints.tests checks
// which hint is found.
import random
import ./app { App }
import ./dresser
import ./games { company_names }
import ./garments
import ./hints { Hint }
import ./plays
import ./samples { costume_of, fool, herald, parson, queen, usurper }
import ./screens {
  after_keys, app_owning, cast_rows, escape, marks_between, message_on, notes_of, read_cast,
  read_marks, started, to_first_costume, turns, type_keys, windows,
}
import ./wardrobes

test "a hint is shown, and is followed only at Enter" {
  var app = app_owning("red Tudor hat", "blue Deco coat, gold Tudor coat, red Deco hat")
  screen = type_keys(edit app, "h")
  expect screen.contains("The gold Tudor coat on hook 2 completes a costume.")
  expect screen.contains("Newly dressed: Herald") and screen.contains("+red Tudor    +gold Tudor")

  _ = type_keys(edit app, escape)
  expect app.game.phase is :drafting
  expect type_keys(edit app, "h\rh").contains("You've dressed as many as you can")
  expect type_keys(edit app, "\r").contains("Larks ●○○○○○")
}

test "Space follows a hint, as Enter does" {
  var app = after_keys(7, to_first_costume)
  expect type_keys(edit app, "h").contains("The green Rococo coat on hook 2 completes a costume.")

  var twin = copy app
  screen = type_keys(edit app, " ")
  expect screen == type_keys(edit twin, "\r") and screen.contains("25 in the trunk")
  expect read_cast(screen, "Larks")[parson].pieces == ["green Deco", "green Rococo", ""]
  expect message_on(screen) == "The cast is dressed as the hint showed. Press Enter to lay it down."
}

test "a hint says that shoes complete a costume" {
  var app = app_owning("red Tudor hat", "gold Tudor shoes, blue Deco coat, red Deco hat")
  expect type_keys(edit app, "h").contains("The gold Tudor shoes on hook 1 complete a costume.")
}

test "a hint that needs no garment from the rack leaves the choice to the player" {
  var app =
    app_owning("red Tudor hat, red Deco coat", "red Greek coat, gold Greek shoes, blue Greek hat")
  expect type_keys(edit app, "h").contains("Whichever garment you take")
  expect type_keys(edit app, "\r2h").contains("The garments that you own can complete")
  expect type_keys(edit app, "\r\r").contains("Larks ●○○○○○")
}

test "a hint that needs no garment can be laid down whichever one is taken" {
  var app =
    app_owning("red Tudor hat, red Deco coat", "red Greek coat, gold Greek shoes, blue Greek hat")
  screen = type_keys(edit app, "h", each(windows))
  :hint(hint) = app.dialog else panic("there's no hint")
  expect read_cast(screen, "After") == cast_rows(samples.crown, hint.plan)

  _ = type_keys(edit app, "\r{each(1..4)}")
  expect app.wardrobe().fault(hint.plan) is none
}

test "with nothing to hint at, h speaks of the rack only before the draft" {
  var app = started(1)
  expect type_keys(edit app, "h").contains("None of these garments completes")
  expect type_keys(edit app, "1h").contains("No rearrangement completes")
}

test "h says that no more can be dressed only when that's so" (seed: Int) {
  set_time_limit(120s)
  var apps = turns(seed, they_dress: true)
  for edit app in apps {
    if app.game.is_over() { continue }
    for key in ['1', '2', '3'] { app.press(:char(key)) }
    fullest = dresser.fullest_plan(app.wardrobe())

    // The player works toward the fullest plan, a role at a time.
    for role in plays.roles {
      app.fitting[role] = fullest[role]
      var asked = copy app
      asked.press(:char('h'))
      if wardrobes.finished_roles(app.fitting).size < wardrobes.finished_roles(fullest).size {
        expect asked.dialog is :hint(_)
      } else if app.fitting == fullest {
        expect asked.dialog is :closed
      }
    }
  }
}

// The Larks have taken the shoes that the Fool needs, and are trying on pieces that are in the way.
fn with_wrong_fitting() -> App {
  var app = app_owning("red Tudor hat, red Deco coat, blue Greek hat", "gold Tudor shoes")
  _ = type_keys(edit app, "1")
  app.fitting[queen] = costume_of("red Tudor hat")
  app.fitting[usurper] = costume_of("gold Tudor shoes")
  app.fitting[herald] = costume_of("blue Greek hat, red Deco coat")
  app
}

test "a fitting that fills the blanks but couldn't be laid down still gets a hint" {
  var app = with_wrong_fitting()
  app.fitting[queen] = garments.Costume {}
  app.fitting[fool] = costume_of("red Tudor hat, gold Tudor shoes")
  app.fitting[usurper] = garments.Costume {}
  expect type_keys(edit app, "h").contains("Newly dressed: Herald, Fool")
}

test "a hint that's closed changes nothing" {
  var app = with_wrong_fitting()
  before = app
  _ = type_keys(edit app, "h")
  _ = type_keys(edit app, each(escape, "h", "q"))
  expect app.dialog is :closed and app.game == before.game and app.fitting == before.fitting
}

test "a hint marks what's put on, changed and taken off, down to the sixth role" {
  var app = with_wrong_fitting()
  screen = type_keys(edit app, "h", each(windows))
  expect read_marks(screen, "After") == ["-..", "..-", "...", "*..", "...", "+.+"]
  expect read_cast(screen, "After")[fool].pieces == ["red Tudor", "", "gold Tudor"]
  expect screen.contains("+ put on    * changed    - taken off")
  expect screen.contains("Newly dressed: Herald, Fool ")

  // The cast that the marks compare it with is still in sight.
  expect read_cast(screen, "Larks")[herald].pieces == ["blue Greek", "red Deco", ""]
}

test "in any window, a hint shows all that following it lays down, and marks each change" {
  (window, has_notes) = (each(windows), each(false, true))
  var marks_seen = ""
  for seed in 0..6 {
    var apps = turns(seed, they_dress: true, has_notes: has_notes)
    for edit app in apps {
      seat = app.game.turn
      before = app.game.wardrobes[seat]
      screen = type_keys(edit app, "h", window)
      :hint(Hint { pick: some(pick), .. }) = app.dialog else continue

      _ = type_keys(edit app, "\r\r", window)
      after = app.game.wardrobes[seat]
      expect app.game.phase is not :dressing and after.garments == before.garments + [pick.garment]
      verb = if pick.garment.name().ends_with("shoes") { "complete" } else { "completes" }
      expect screen.contains("The {pick.garment.name()} on hook {pick.hook + 1} {verb} a costume.")

      (now, shown) = (read_cast(screen, company_names[seat]), read_cast(screen, "After"))
      expect now == cast_rows(before.play, before.plan)
      expect shown == cast_rows(after.play, after.plan)

      newcomers = plays.roles.filter(role => now[role].status == "" and shown[role].status != "")
      expect screen.contains("Newly dressed: {newcomers.map(role => now[role].name).join(", ")} ")

      marks = read_marks(screen, "After")
      expect marks == marks_between(now, shown)

      marks_seen.add(marks.join(""))
    }
  }

  expect marks_seen.contains("+") and marks_seen.contains("*")
}

test "what a hint shows is exactly what following it lays down, for every role" (seed: Int) {
  set_time_limit(120s)
  var app = started(seed), rng = random.new(seed)
  while not app.game.is_over() {
    seat = app.game.turn
    screen = type_keys(edit app, "h")
    if app.dialog is :closed {
      _ = type_keys(edit app, "{1 + rng.below(3)}\r")
      continue
    }

    _ = type_keys(edit app, "\r\r")
    wardrobe = app.game.wardrobes[seat]
    expect app.game.phase is not :dressing
    expect read_cast(screen, "After") == cast_rows(wardrobe.play, wardrobe.plan)
  }
}

const strike_warning = "Taking it strikes a rival's note, so it can't be put back."

test "a hint says on a line of its own that its draft would strike a note" {
  var app = after_keys(2246, "d31\r1\r2\r1\r3\r2\r3\r1\r1\r")
  harmless = type_keys(edit app, "h")
  expect harmless.contains("The gold Tudor hat on hook 1") and not harmless.contains("Taking it")

  _ = type_keys(edit app, escape)
  hint = type_keys(edit app, "3\rh", each(windows))
  expect hint.contains("The blue Greek shoes on hook 2") and hint.contains("Newly dressed: Fool ")
  expect hint.lines().any(line => line.replace("│", "").trim() == strike_warning)

  screen = type_keys(edit app, "\r")
  expect read_cast(hint, "After") == cast_rows(app.wardrobe().play, app.fitting)
  expect screen.contains("Struck: The Thief wears blue") and not screen.contains("b put back")
}

test "a hint warns exactly when following it strikes a note, and b is then refused" {
  set_time_limit(120s)
  var warnings = 0
  for seed in 0..20 {
    var apps = turns(seed, they_dress: true, has_notes: true)
    for edit app in apps {
      is_warned = type_keys(edit app, "h").contains(strike_warning)
      if app.dialog is not :hint(_) { continue }
      notes = notes_of(app)
      app.press(:enter)
      expect is_warned == (notes_of(app) != notes)
      if is_warned { warnings += 1 }

      // Once the garment has been taken, no hint names a hook.
      var undone = copy app
      expect not type_keys(edit undone, "uh").contains(strike_warning)

      app.press(:char('b'))
      expect is_warned == (app.game.phase is :dressing)
    }
  }

  expect warnings > 0
}
