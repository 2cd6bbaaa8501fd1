// The plays: their characters, the scene chart that says who is on stage together, and the
// director's notes.
import ./garments { Kind, Theme }

pub const cast_size = 6
pub const scene_count = 5

// A character's position in the cast list.
pub type Role = Int where 0 <= it < cast_size

pub const roles: [Role; cast_size] = [0, 1, 2, 3, 4, 5]

// The three leads call for every kind of garment, and each of the others does without one.
pub table calls_for(role: Role, kind: Kind) -> Bool {
  3 | :shoes => false
  4 | :hat   => false
  5 | :coat  => false
  _ | _      => true
}

// The roles that are on stage in one scene.
pub type Scene = List<Role>
pub type Chart = [Scene; scene_count]

// The break that follows a scene. Like the scenes, these count from 0.
pub type SceneBreak = Int where 0 <= it < scene_count - 1

// That every piece on one role has to be of this color or period, unless the note has been struck.
pub data Note { theme: Theme, is_struck: Bool = false }

// What the director asks for. A game without notes has the defaults.
pub data Notes { by_role: [Note?; cast_size] = [none; cast_size], straight_on: SceneBreak? = none }

pub spec fn Notes.are_all_in_force(self) -> Bool {
  every role: Role {
    if @by_role[role] is some(note) { not note.is_struck }
  }
}

pub data Script { title: Text, names: [Text; cast_size] }
pub data Play { script: Script, chart: Chart, notes: Notes = Notes {} }

pub const scripts: List<Script> = [
  Script {
    title: "The Borrowed Crown",
    names: ["Queen", "Usurper", "Ghost", "Herald", "Page", "Fool"],
  },
  Script {
    title: "A Wedding at Sea",
    names: ["Bride", "Captain", "Pirate", "Parson", "Cook", "Mermaid"],
  },
  Script {
    title: "Murder by Teatime",
    names: ["Sleuth", "Widow", "Colonel", "Vicar", "Maid", "Corpse"],
  },
  Script {
    title: "The Tin Nightingale",
    names: ["Empress", "Tinker", "Witch", "Miller", "Thief", "Crow"],
  },
]

pub const charts: List<Chart> = [
  [[0, 1], [1, 4, 5], [2, 3, 4], [0, 2, 5], [1, 3, 4]],
  [[0, 3, 4], [1, 2, 5], [2, 3], [0, 1, 4], [0, 1, 5]],
  [[3, 4, 5], [0, 1, 5], [2, 3, 4], [1, 3, 4], [0, 2]],
  [[0, 2, 3], [1, 5], [0, 4, 5], [1, 2, 3], [0, 3, 4]],
]

pub fn Play.name(self, role: Role) -> Str { @script.names[role] }

pub fn Play.has_notes(self) -> Bool { @notes != Notes {} }

// Returns the color or period in this role's note, if it has one in force.
pub fn Play.theme_for(self, role: Role) -> Theme? {
  note = try @notes.by_role[role]
  if note.is_struck { none } else { note.theme }
}

pub fn Play.note_text(self, role: Role, theme: Theme) -> Text {
  "The {@name(role)} wears {theme.name()}"
}

// Returns whether these are two different roles that are ever on stage together.
pub fn Play.meets(self, one: Role, other: Role) -> Bool {
  one != other and @chart.any(scene => scene.has(one) and scene.has(other))
}

// Returns whether `giver` is in the scene before the straight-on, and `taker` in the one after it.
fn Play.goes_straight_on(self, giver: Role, taker: Role) -> Bool {
  @notes.straight_on is some(scene) and @chart[scene].has(giver) and @chart[scene + 1].has(taker)
}

// Returns whether these are two different roles that can't share a garment.
pub fn Play.keeps_apart(self, one: Role, other: Role) -> Bool {
  @meets(one, other)
    or one != other and (@goes_straight_on(one, other) or @goes_straight_on(other, one))
}

// Returns a list such as "the Queen, the Ghost and the Page".
pub fn Play.list(self, who: [Role]) -> Text {
  var text = ""
  for at, role in who {
    if at > 0 {
      text.add(if at == who.size - 1 { " and " } else { ", " })
    }

    text.add("the {@name(role)}")
  }

  text
}
