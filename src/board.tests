// The pictures of the rack, the grids and the cast, and the cursor. These read the whole screen, so
// they also see which company's things the view passes in.
import extra/term_ui as ui
import ./games { company_names }
import ./screens {
  app_at, app_owning, cast_rows, down, read_cast, read_rack, render, screen_of, started, turns,
  type_keys, windows,
}
import ./view { notch_time }
import ./samples

test "the scene chart has each role's dots beside its name" {
  app = app_owning("red Tudor hat", "red Greek shoes")
  rows = read_cast(screen_of(app, each(windows)), "Larks")
  expect rows.map(row => "{row.name} {row.scenes}") == [
    "Queen [1, 4]",
    "Usurper [1, 2, 5]",
    "Ghost [3, 4]",
    "Herald [3, 5]",
    "Page [2, 3, 5]",
    "Fool [2, 4]",
  ]
}

test "the cursor is on its role's row, and adds no dot to any chart" {
  play = Play { ..samples.crown, chart: each(plays.charts) }
  role = each(plays.roles)
  var app = app_at(Game.new([play, play], garments.deck(), 0))
  screen = type_keys(edit app, "1{down.repeat(role)}")
  expect screen.contains("›{play.name(role)} ")
  expect read_cast(screen, "Larks") == cast_rows(play, wardrobes.empty_plan)
}

test "the cursor lights up everyone's dots in just its role's scenes" {
  play = Play { ..samples.crown, chart: each(plays.charts) }
  role = each(plays.roles)
  var app = app_at(Game.new([play, play], garments.deck(), 0))
  _ = type_keys(edit app, "1{down.repeat(role)}")

  var lit_only = ""
  for runs in screens.frame_of(app).runs() {
    for run in runs {
      lit_only.add(run.text.replace("●", if run.style.bold { "●" } else { " " }))
    }

    lit_only.add("\n")
  }

  for other, row in read_cast(lit_only, "Larks") {
    expect row.scenes == [1, 2, 3, 4, 5].filter(number => {
      play.chart[number - 1].has(role) and play.chart[number - 1].has(other)
    })
  }
}

test "Tab in the middle of dressing shows the other company's costumes, and keeps the fitting" {
  var app = copy turns(1, they_dress: true)[10]
  fitting = read_cast(type_keys(edit app, "1  "), "Larks")
  owls = app.game.wardrobes[1]
  expect read_cast(type_keys(edit app, "\t"), "Owls") == cast_rows(owls.play, owls.plan)
  expect read_cast(type_keys(edit app, "\t"), "Larks") == fitting
}

test "after Tab, an arrow brings back the company's own cast, and moves the cursor" {
  var app = screens.after_keys(7, "31")
  expect type_keys(edit app, "\t").contains("Owls   scene")
  screen = type_keys(edit app, down)
  expect screen.contains("Larks  scene") and screen.contains("›Captain")
}

test "on every turn, the cast is that company's, and Tab shows the other's" {
  window = each(windows)
  var apps = turns(each(0..3), they_dress: true, has_notes: each(false, true))
  for edit app in apps {
    for (keys, seat) in [("", app.game.turn), ("\t", 1 - app.game.turn)] {
      wardrobe = app.game.wardrobes[seat]
      expect read_cast(type_keys(edit app, keys, window), company_names[seat])
        == cast_rows(wardrobe.play, wardrobe.plan)
    }
  }
}

test "on every turn, each company's grid has its own garments, and its lights its own roles" {
  window = each(windows)
  for app in turns(1, they_dress: each(true, false)) {
    screen = screen_of(app, window)
    for seat, wardrobe in app.game.wardrobes {
      company = company_names[seat]
      expect screens.read_grid(screen, company).sorted()
        == wardrobe.garments.map(garment => garment.name()).sorted()

      dressed = cast_rows(wardrobe.play, wardrobe.plan).count(row => row.status != "")
      lights = "●".repeat(dressed) + "○".repeat(6 - dressed)
      expect screen.contains("{company} {lights} {wardrobe.play.script.title}")
    }
  }
}

test "the screen shows the rack, and where each hook would turn it" {
  var app = started(1)
  screen = type_keys(edit app, "")
  for hook in 0..3 {
    garment = app.game.rack.offer(0, hook) else panic("the rack starts full")
    expect screen.contains("{hook + 1} {garment.name()}") and screen.contains("{hook + 1} → Owls")
  }
}

test "on every turn, the rack has each garment in its place, and numbers those on offer" {
  window = each(windows)
  for app in turns(1, they_dress: false) {
    screen = screen_of(app, window)
    sections = read_rack(screen)
    expect sections.map(section => section.facing) == ["Larks", "", "", "Owls", "", ""]
    expect screen.contains(" {app.game.rack.trunk_size()} in the trunk")
    for place, section in sections {
      hung = [0, 1, 2].map(hook => app.game.rack.garment_at(place, hook)?.name() else "")
      expect section.garments == hung

      keys = [1, 2, 3].filter(key => hung[key - 1] != "").map(key => "{key}").join("")
      expect section.keys == if section.facing == company_names[app.game.turn] { keys } else { "" }
    }
  }
}

test "a tag is on the section that its key then brings to the other company" {
  window = each(windows)
  var shared_tags = 0
  for app in [0, 1, 2].flat_map(seed => turns(seed, they_dress: false)) {
    if app.game.is_over() { continue }
    other = company_names[1 - app.game.turn]
    sections = read_rack(screen_of(app, window))
    expect sections.all(section => section.tag == "" or section.tag.ends_with(" → {other}"))
    shared_tags += sections.count(section => section.tag.cut(' ').0.size > 1)

    for key in 1..=3 {
      tagged = sections.filter(section => section.tag.contains("{key}"))
      var next = copy app
      screen = type_keys(edit next, "{key}\r", window)

      // The hook was empty, or had the last garment.
      if next.game.turn == app.game.turn {
        expect tagged.is_empty()
        continue
      }

      // A section is as it was when it arrives, but for the hook that the garment was taken from.
      expect tagged.size == 1
      arrived = read_rack(screen)[3 * next.game.turn]
      expect arrived.facing == other and [1, 2, 3].all(hook => {
        arrived.garments[hook - 1] == tagged[0].garments[hook - 1]
          or hook == key and tagged[0].keys != ""
      })

      expect arrived.garments.any(name => name != "")
    }
  }

  expect shared_tags > 0
}

test "the rack is seen to turn, a notch at a time" {
  var app = started(1), session = ui.Session.new((80, 24))
  name = app.game.rack.offer(0, 0)?.name() else panic("the rack starts full")
  session.send_keys("3")
  for (row, column) in [(6, 31), (6, 57), (2, 57), (2, 31)] {
    line = render(edit session, edit app).lines()[row].char_list()
    expect line[column..].starts_with(name.char_list())
    session.advance(notch_time)
  }

  expect app.spin == 0
}

test "the arrows move the cursor and wrap around, and Space dresses the blank that's lit" {
  var app = app_owning("red Tudor coat, red Deco shoes", "red Greek hat")
  (keys, role, kind) = each(
    ("", 0, Kind.hat),
    (screens.up, 5, Kind.hat),
    (screens.left, 0, Kind.shoes),
    ("{down}{screens.right}", 1, Kind.coat),
    ("{down.repeat(8)}{screens.right.repeat(5)}", 2, Kind.shoes),
  )
  screen = type_keys(edit app, "1{keys}")
  top = screens.row_of(screen, "scene 1")
  column = screens.column_of(screen.lines()[top], kind.name)
  expect screens.highlight(app) == (top + 1 + role, column, "____________")

  _ = type_keys(edit app, "  ")
  expect app.fitting[role].look(kind) is not none
}

test "a color's name is always in the same shade, which no other color has" {
  var app = turns(1, they_dress: true).last() else panic("a game has turns")
  _ = type_keys(edit app, each("", "p"))
  runs = screens.frame_of(app).runs().flat_map(row => row)
  shades = Color.all.map(color => {
    named = runs.filter(
      run => Period.all.any(period => run.text.starts_with("{color.name} {period.title}"))
    )
    expect not named.is_empty() and named.all(run => run.style.color == named[0].style.color)
    named[0].style.color
  })

  expect shades.all(shade => shades.count(other => other == shade) == 1)
}
