// These read the whole screen, so they also see which company's things the view passes in.
import ./app { App }
import ./games { company_names }
import ./screens { cast_rows, down, read_cast, screen_of, started, turns, type_keys, windows }
import ./samples

test "the scene chart has each role's dots beside its name" {
  app = screens.app_owning("red Tudor hat", "red Greek shoes")
  rows = read_cast(screen_of(app, each(windows)), "Larks")
  expect rows.map(row => "{row.name} {row.scenes}") == [
    "Queen [1, 4]",
    "Usurper [1, 2, 5]",
    "Ghost [3, 4]",
    "Herald [3, 5]",
    "Page [2, 3, 5]",
    "Fool [2, 4]",
  ]
}

test "the cursor is on its role's row, and adds no dot to any chart" {
  play = Play { ..samples.crown, chart: each(plays.charts) }
  role = each(plays.roles)
  var app = App { ..started(1), game: Game.new([play, play], garments.deck(), 0) }
  screen = type_keys(edit app, "1{down.repeat(role)}")
  expect screen.contains("›{play.name(role)} ")
  expect read_cast(screen, "Larks") == cast_rows(play, wardrobes.empty_plan)
}

test "on every turn, the cast is that company's, and Tab shows the other's" {
  window = each(windows)
  var apps = turns(each(0..3), they_dress: true)
  for edit app in apps {
    for (keys, seat) in [("", app.game.turn), ("\t", 1 - app.game.turn)] {
      wardrobe = app.game.wardrobes[seat]
      expect read_cast(type_keys(edit app, keys, window), company_names[seat])
        == cast_rows(wardrobe.play, wardrobe.plan)
    }
  }
}
