import ./samples
import ./screens

fn dealt(seed: Int, chart: plays.Chart) -> [Notes; 2] {
  var rng = random.new(seed)
  deal(edit rng, Play { ..samples.crown, chart })
}

test "both companies' notes are on the same two rows, in different colors and periods" (seed: Int) {
  [larks, owls] = dealt(seed, each(plays.charts))
  expect larks.straight_on is not none and larks.straight_on == owls.straight_on

  rows = plays.roles.map(role => (larks.by_role[role]?.theme, owls.by_role[role]?.theme))
  expect rows.count(row => row is (some(:color(a)), some(:color(b))) and a != b) == 1
  expect rows.count(row => row is (some(:period(a)), some(:period(b))) and a != b) == 1
  expect rows.count(row => row is (none, none)) == 4
}

test "any role can be dealt any color or period" {
  seat = each(0..2)
  deals = List.filled_by(500, seed => dealt(seed, plays.charts[0])[seat])
  for role in plays.roles {
    names = deals.filter_map(notes => notes.by_role[role].map(note => "{note.theme.name()}"))
    expect Set.of(names).size == 8
  }
}

test "a straight-on is dealt after just those scenes that leave two roles able to share" {
  // There's a list for each chart, counting from 1.
  scenes: List<List<Int>> = [[1, 2, 3], [2, 3, 4], [1, 3, 4], [1, 2, 4]]
  for number, chart in plays.charts {
    seen = List.filled_by(200, seed => dealt(seed, chart)[0]).filter_map(notes => notes.straight_on)
    expect Set.of(seen.map(scene => scene + 1)).keys().sorted() == scenes[number]
  }
}

// Counts the garments of this kind that have the color or the period in their names.
fn count_named(owned: [Garment], theme: Theme, kind: Kind) -> Int {
  owned.count(garment => garment.kind == kind and garment.name().contains(theme.name()))
}

test "all through a game, a note is struck just when the rival has four of a kind that it needs" (
  seed: Int,
) {
  for app in screens.turns(seed, they_dress: each(true, false), has_notes: true) {
    for seat, wardrobe in app.game.wardrobes {
      rival_owns = app.game.wardrobes[1 - seat].garments
      for role in plays.roles {
        note = wardrobe.play.notes.by_role[role] else continue
        expect note.is_struck == Kind.all.any(kind => {
          calls_for(role, kind) and count_named(rival_owns, note.theme, kind) == 4
        })
      }
    }
  }
}
