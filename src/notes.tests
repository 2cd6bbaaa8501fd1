// Director's notes at the table: where they're shown, what happens to a costume that breaks one,
// and how a struck one is announced. director.tests checks how they're dealt and struck.
import ./app { App }
import ./games { company_names }
import ./plays { cast_size }
import ./rival
import ./samples { costume_of, queen, three_red_hats }
import ./screens {
  after_keys, app_at, app_owning, lose_game, read_cast, right, screen_of, started, turns, type_keys,
  windows, won_by,
}
import ./wardrobes { finished_roles }

// Reads the note beside each role of both casts, with the Larks' first.
fn notes_shown(take app: App) -> List<List<Text>> {
  var shown = app
  views = [screen_of(shown), type_keys(edit shown, "\t")]
  [0, 1].map(seat => {
    screen = views[if seat == shown.game.turn { 0 } else { 1 }]
    screens.read_notes(screen, company_names[seat])[..cast_size].list()
  })
}

test "with seed 2246, the Larks' Page wears red and the Owls' Thief wears blue" {
  app = after_keys(2246, "d3")
  expect app.game.wardrobes.map(wardrobe => "{wardrobe.play.name(4)}") == ["Page", "Thief"]
  expect notes_shown(app).map(notes => notes[4]) == ["red", "blue"]
}

test "when play begins, the two casts show different colors and periods, whoever goes first" (
  seed: Int,
) {
  var app = App.new(seed)
  first = each(0..2)
  if first == 1 {
    app = turns(seed, they_dress: false).last() else panic("a game has turns")
    app.press(:char('n'))
  }

  app.press(:char('d'))
  app.press(:char(each('1', '2', '3')))
  expect app.game.turn == first

  casts = notes_shown(app)
  for names in [["red", "gold", "green", "blue"], ["Greek", "Tudor", "Rococo", "Deco"]] {
    shown = casts.map(notes => notes.filter(note => names.any(name => name == note)))
    expect shown[0].size == 1 and shown[1].size == 1 and shown[0] != shown[1]
  }
}

test "a cast's notes are in sight when drafting, dressing or picking, in a hint, and by Tab" {
  var app = app_owning("red Tudor hat", "red Deco coat", samples.directed_crown)
  (keys, heading) = each(
    ("", "Larks"),
    ("1", "Larks"),
    ("1 ", "Larks"),
    ("h", "Larks"),
    ("h", "After"),
    ("1\r\t", "Larks"),
  )
  screen = type_keys(edit app, keys, each(windows))
  expect screens.read_notes(screen, heading) == ["red", "", "", "", "", "Tudor", "1 2»3 4 5"]
  expect screen.contains("» straight on")
}

test "on every turn, each cast has its own notes, if any, with a cross on just those that are struck" {
  has_notes = each(false, true)
  var apps = turns(each(0..3), they_dress: false, has_notes: has_notes)
  for edit app in apps {
    for (keys, seat) in [("", app.game.turn), ("\t", 1 - app.game.turn)] {
      notes = app.game.wardrobes[seat].play.notes
      shown = screens.read_notes(type_keys(edit app, keys), company_names[seat])
      for role, note in notes.by_role {
        expect shown[role].trim_prefix("✗") == (note?.theme.name() else "")
        expect shown[role].starts_with("✗") == (note?.is_struck == true)
      }

      expect [1, 2, 3, 4].find_where(scene => shown[6].contains("{scene}»{scene + 1}"))
        == notes.straight_on
    }
  }
}

test "the cast marks just the costume that breaks a note, and the cursor keeps to its column" {
  greeks = "red Greek hat, blue Greek coat, blue Greek shoes"
  var app = app_owning(greeks, "red Deco hat", samples.directed_crown)
  _ = type_keys(edit app, "1")
  (worn, status) =
    each((greeks, "off note"), ("blue Greek coat", "off note"), ("red Greek hat", ""))
  app.fitting[queen] = costume_of(worn)

  screen = screen_of(app)
  expect read_cast(screen, "Larks").map(row => row.status) == [status, "", "", "", "", ""]
  expect read_cast(screen, "Larks")[queen].scenes == [1, 4]
  titles = screen.lines()[screens.row_of(screen, "scene 1")]
  expect screens.highlight(app).1 == screens.column_of(titles, "hat")
}

test "a turn can't end with a note broken, and the refusal names it and changes nothing" {
  var app = app_owning("blue Greek coat, blue Greek shoes", "red Greek hat", samples.directed_crown)
  (keys, worn) = each(
    ("1 1 1 1", "red Greek hat, blue Greek coat, blue Greek shoes"),
    ("1{right} 1", "blue Greek coat"),
  )
  _ = type_keys(edit app, keys)
  before = copy app
  expect type_keys(edit app, "\r").contains("That breaks a director's note: The Queen wears red.")
  expect app.game == before.game and app.fitting == before.fitting
  expect app.fitting[queen] == costume_of(worn)

  app.kind = :hat
  _ = type_keys(edit app, "u 1\r")
  expect app.game.turn == 1 and app.game.wardrobes[0].plan[queen] == costume_of("red Greek hat")
}

test "a struck note can be told from one in force without color" {
  game = samples.owls_hoarding(three_red_hats, "red Tudor hat")
  var app = app_at(game)
  expect screens.read_notes(type_keys(edit app, "1\rh"), each("Larks", "After"))
    == ["✗red", "", "", "", "", "Tudor", "1 2»3 4 5"]
}

test "a struck note is announced at once, and until the next draft" {
  game = samples.owls_hoarding(
    "{three_red_hats}, gold Tudor coat",
    "red Tudor hat, gold Deco hat, green Deco hat",
  )

  // The hat is taken by its key, by following a hint, or by the computer.
  (computer, keys) = each((none, "1"), (none, "h\r"), (some(rival.Skill.apprentice), " "))
  var app = App { ..started(1, computer), game }
  expect not type_keys(edit app, "").contains("Struck")
  expect type_keys(edit app, keys).contains("Struck: The Queen wears red  ")
  expect app.game.turn == 1 and app.game.phase is :dressing
  expect type_keys(edit app, "\r").contains("Struck: The Queen wears red  ") and app.game.turn == 0
  expect not type_keys(edit app, "1").contains("Struck")
}

test "a draft that strikes both notes announces both" {
  hoard = "{three_red_hats}, gold Tudor hat, green Tudor hat, blue Tudor hat"
  var app = app_at(samples.owls_hoarding(hoard, "red Tudor hat"))
  screen = type_keys(edit app, "1")
  expect screen.contains("The Owls take the red Tudor hat. The director relents!")
  expect screen.contains("Struck: The Queen wears red, The Fool wears Tudor")
}

test "two notes with the longest words are announced in full, beside the trunk's count" {
  app = App { ..started(1), just_struck: ["The Captain wears green", "The Mermaid wears Rococo"] }
  expect screen_of(app)
    .contains("▼ Struck: The Captain wears green, The Mermaid wears Rococo  30 in the trunk ▲")
}

test "a note that the last draft of a game struck isn't announced in the next game" {
  var app = App { ..won_by(0), just_struck: ["The Queen wears red"] }
  expect not type_keys(edit app, "n3").contains("Struck")
}

test "if two notes together leave a company unable to win, neither is struck and it's a draw" {
  // The Owls' Empress and Thief share a scene, and end up both needing the red Deco coat.
  app = after_keys(206, "d2{lose_game}")
  expect app.game.phase is :drawn and finished_roles(app.game.wardrobes[1].plan).size == 5

  play = app.game.wardrobes[1].play
  in_force = plays.roles.filter_map(role => some(play.note_text(role, try play.theme_for(role))))
  expect in_force == ["The Empress wears red", "The Thief wears Deco"]
}
