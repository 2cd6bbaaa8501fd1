// How the director's notes are dealt, and when one is struck.
import random
import ./garments { Color, Garment, Kind, Look, Period, Theme }
import ./plays { Note, Notes, Play, Role, SceneBreak, calls_for, cast_size }

// Returns each company's notes, for two plays that have this one's chart.
pub fn deal(edit rng: random.Rng, play: Play) -> [Notes; 2] {
  claim every notes in result { notes.are_all_in_force() }
  claim are_fair(result[0], result[1])

  rows = rng.sample(plays.roles, 2)
  colors = rng.sample(Color.all, 2)
  periods = rng.sample(Period.all, 2)
  breaks: [SceneBreak; plays.scene_count - 1] = [0, 1, 2, 3]
  straight_on = rng.choice(breaks.filter(scene => leaves_sharing(play, scene)))
    else panic("every chart has a break that it can do without")

  var both = [Notes { straight_on }; 2]
  for seat in 0..2 {
    both[seat].by_role[rows[0]] = Note { theme: :color(colors[seat]) }
    both[seat].by_role[rows[1]] = Note { theme: :period(periods[seat]) }
  }

  both
}

// Both companies have a color note and a period note on the same rows, and a straight-on at the
// same break, but they're never asked for the same.
pub spec fn are_fair(larks: Notes, owls: Notes) -> Bool {
  differ(larks, owls)
    and (any role: Role { larks.by_role[role]?.theme is some(:color(_)) })
    and (any role: Role { larks.by_role[role]?.theme is some(:period(_)) })
    and larks.straight_on is not none
    and larks.straight_on == owls.straight_on
    and every role: Role {
      match (larks.by_role[role]?.theme, owls.by_role[role]?.theme) {
        (none, none) | (some(:color(_)), some(:color(_))) => true
        (some(:period(_)), some(:period(_))) => true
        else => false
      }
    }
}

// No color or period is in the notes of both companies, whichever roles those are for.
pub spec fn differ(larks: Notes, owls: Notes) -> Bool {
  every one: Role {
    every other: Role {
      if larks.by_role[one] is some(note) { owls.by_role[other]?.theme != note.theme }
    }
  }
}

// Returns whether some two roles could still share a garment, with a straight-on here.
fn leaves_sharing(play: Play, straight_on: SceneBreak) -> Bool {
  hurried = Play { ..play, notes: Notes { straight_on } }
  plays.roles.any(
    one => plays.roles.any(other => one != other and not hurried.keeps_apart(one, other))
  )
}

// The rival owns every garment of this color or period, of some kind that the role calls for.
pub spec fn is_hoarded(rival_owns: [Garment], role: Role, theme: Theme) -> Bool {
  any kind: Kind { calls_for(role, kind) and has_every(rival_owns, kind, theme) }
}

spec fn has_every(owned: [Garment], kind: Kind, theme: Theme) -> Bool {
  every look: Look {
    if theme == :color(look.color) or theme == :period(look.period) {
      owned.has(Garment { kind, look })
    }
  }
}

pub proof fn nothing_is_hoarded_yet(rival_owns: [Garment]) {
  require rival_owns.is_empty()
  claim every role: Role {
    every theme: Theme { not is_hoarded(rival_owns, role, theme) }
  } by {
    prove every kind: Kind { not has_all_four(rival_owns, kind, theme) }
  }
}

fn has_all_four(owned: [Garment], kind: Kind, theme: Theme) -> Bool {
  claim result == has_every(owned, kind, theme)

  match theme {
    :color(color) =>
      Period.all.all(period => owned.has(Garment { kind, look: Look { color, period } }))
    :period(period) =>
      Color.all.all(color => owned.has(Garment { kind, look: Look { color, period } }))
  }
}

// The notes are the same but for those that are hoarded, which are struck. None has come back.
pub spec fn has_relented(before: Notes, after: Notes, rival_owns: [Garment]) -> Bool {
  after.straight_on == before.straight_on and every role: Role {
    if before.by_role[role] is some(was) {
      after.by_role[role] is some(note)
        and note.theme == was.theme
        and note.is_struck == (was.is_struck or is_hoarded(rival_owns, role, was.theme))
    } else {
      after.by_role[role] is none
    }
  }
}

// Strikes each note that the other company's garments have made impossible to obey. Returns the
// role and the color or period of each, leaving out any that was struck already.
pub fn relent(edit notes: Notes, rival_owns: [Garment]) -> List<(Role, Theme)> {
  claim has_relented(old notes, notes, rival_owns)
  claim result.is_empty() == (notes == old notes)

  var struck = List<(Role, Theme)>()
  for role in 0..cast_size {
    edit note = notes.by_role[role] else continue
    if note.is_struck { continue }
    if Kind.all.any(kind => calls_for(role, kind) and has_all_four(rival_owns, kind, note.theme)) {
      note.is_struck = true
      struck.push((role, note.theme))
    }
  }

  struck
}
