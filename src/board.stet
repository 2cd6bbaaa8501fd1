// Pictures of the things on the table: the rack, a company's garments and its cast.
import extra/tui { Frame, Style }
import ./games { Game }
import ./garments { Color, Garment, Kind, Look, Period }
import ./paint { accent, dyed, faint, plain, strong }
import ./plays { Notes, Play, Role, calls_for, cast_size }
import ./racks { Hook, Place, Seat, hook_count, opposite, place_facing, section_count }
import ./wardrobes { Plan, Wardrobe, finished_roles, is_finished }

// The Larks have the left half of the screen, and the Owls the right.
pub fn company_column(seat: Seat) -> Int { paint.margin + seat * paint.columns / 2 }

// Each company's play, and how much of its cast is dressed.
pub fn scores(game: Game) -> Frame {
  var frame = Frame.new((paint.columns, 1))
  for seat in 0..2 {
    wardrobe = game.wardrobes[seat]
    dressed = finished_roles(wardrobe.plan).size
    lights = "●".repeat(dressed) + "○".repeat(cast_size - dressed)
    style = if seat == game.turn { accent } else { plain }
    frame.put(
      company_column(seat),
      0,
      "{games.company_names[seat]} {lights} {wardrobe.play.script.title}",
      style,
    )
  }

  frame
}

// Where each place around the rack is drawn, in order. `column` and `row` are those of its first
// garment's name, and `rail` is the row of the border next to it. A tag on that rail starts at
// `tag_column`, which in the middle leaves room for the label that says who is facing it.
table Spot      | column: Int | row: Int | rail: Int | tag_column: Int {
  bottom_middle | 30          | 5        | 8         | 43
  bottom_right  | 56          | 5        | 8         | 59
  top_right     | 56          | 1        | 0         | 59
  top_middle    | 30          | 1        | 0         | 43
  top_left      | 4           | 1        | 0         | 7
  bottom_left   | 4           | 5        | 8         | 7
}

fn Spot.at(place: Place) -> Spot { Spot.all[place] }

const facing_label_column = 23

// The row between the top sections and the bottom ones.
const middle_row = 4

// Draws the rack as it was `spin` notches ago, and announces these struck notes across its middle.
pub fn rack(game: Game, spin: Size, struck: [Text]) -> Frame {
  var frame = paint.box(paint.columns - 2, 9, faint)
  frame.put(0, middle_row, "▼", plain)
  frame.put(frame.columns - 1, middle_row, "▲", plain)
  trunk = "{game.rack.trunk_size()} in the trunk"
  if struck.is_empty() {
    paint.centered(edit frame, middle_row, "·  ·  ·  {trunk}  ·  ·  ·", faint)
  } else {
    frame.put(paint.margin, middle_row, "Struck: {struck.join(", ")}", accent)
    frame.put(frame.columns - paint.margin - trunk.size, middle_row, trunk, faint)
  }

  for place in 0..section_count {
    spot = Spot.at(place)
    is_offered = game.phase is :drafting and place == place_facing(game.turn)
    for hook in 0..hook_count {
      garment = game.rack.garment_at((place + spin) % section_count, hook) else continue
      if is_offered {
        frame.put(spot.column - "1 ".size, spot.row + hook, "{hook + 1}", accent)
      }

      style = Style { ..dyed(garment.look.color), bold: is_offered }
      frame.put(spot.column, spot.row + hook, garment.name(), style)
    }
  }

  for seat in 0..2 {
    rail = Spot.at(place_facing(seat)).rail
    style = if seat == game.turn { accent } else { plain }
    frame.put(facing_label_column, rail, "┤ facing the {games.company_names[seat]} ├", style)
  }

  if game.phase is :drafting { tag_sections(edit frame, game) }
  frame
}

// Marks the section that each hook would send round to the other company.
fn tag_sections(edit frame: Frame, game: Game) {
  other = games.company_names[opposite(game.turn)]
  sent = List.filled_by(hook_count, hook => section_sent(game, hook))
  for place in 0..section_count {
    // When some sections are empty, two hooks can send the same one.
    var keys = ""
    for hook in 0..hook_count {
      if sent[hook] == place { keys.add("{hook + 1}") }
    }

    spot = Spot.at(place)
    if not keys.is_empty() {
      frame.put(spot.tag_column, spot.rail, " {keys} → {other} ", plain)
    }
  }
}

// Returns the present place of the section that a draft from this hook would bring to the other
// company. Returns none if the hook is empty, or has the last garment.
fn section_sent(game: Game, hook: Hook) -> Place? {
  var after = game.rack
  if after.draft(game.turn, hook) is none or after.is_bare() { return none }
  (place_facing(opposite(game.turn)) + game.rack.turned - after.turned).floor_mod(section_count)
}

table initial(kind: Kind) -> Str {
  :hat   => "H"
  :coat  => "C"
  :shoes => "S"
}

// A grid of what a company owns, in which the garments of any row or any column match.
pub fn collection(wardrobe: Wardrobe, seat: Seat) -> Frame {
  var frame = Frame.new((38, 5))
  frame.put(0, 0, games.company_names[seat], strong)
  for across, period in Period.all { frame.put(8 + 7 * across, 0, period.title, plain) }
  for down, color in Color.all {
    frame.put(1, 1 + down, color.name, dyed(color))
    for across, period in Period.all {
      for offset, kind in Kind.all {
        is_owned = wardrobe.garments.has(Garment { kind, look: Look { color, period } })
        style = if is_owned { Style { ..dyed(color), bold: true } } else { faint }
        frame.put(
          8 + 7 * across + offset,
          1 + down,
          if is_owned { initial(kind) } else { "·" },
          style,
        )
      }
    }
  }

  frame
}

// The columns of a cast. There's no spare row on the screen, so notes go beside the roles' names.
table Layout | chart: Int | costumes: Int | status: Int | width: Int {
  usual      | 13         | 25            | 67          | 76
  with_notes | 17         | 28            | 69          | 77
}

fn Layout.of_play(play: Play) -> Layout {
  if play.has_notes() { :with_notes } else { :usual }
}

fn Layout.scene_column(self, scene: Int) -> Int { @chart + 2 * scene }
fn Layout.kind_column(self, kind: Kind) -> Int { @costumes + 14 * Int(kind) }

// The scene chart and any notes, with each role's costume in this plan beside it.
pub fn cast(wardrobe: Wardrobe, plan: Plan, heading: Str) -> Frame {
  play = wardrobe.play
  layout = Layout.of_play(play)
  var frame = Frame.new((layout.width, 1 + cast_size))
  frame.put(0, 0, heading, strong)
  frame.put(layout.chart - "scene ".size, 0, "scene 1 2 3 4 5", plain)
  for kind in Kind.all { frame.put(layout.kind_column(kind), 0, kind.name, plain) }

  for role in plays.roles {
    row = 1 + role
    frame.put(1, row, play.name(role), plain)
    for number, scene in play.chart {
      (mark, style) = if scene.has(role) { ("●", plain) } else { ("·", faint) }
      frame.put(layout.scene_column(number), row, mark, style)
    }

    for kind in Kind.all {
      (text, style) = piece(plan, role, kind)
      frame.put(layout.kind_column(kind), row, text, style)
    }

    if wardrobes.broken_note(play, role, plan[role]) is not none {
      frame.put(layout.status, row, "off note", paint.warning)
    } else if not plan[role].matches() {
      frame.put(layout.status, row, "mismatch", paint.warning)
    } else if is_finished(plan, role) and plan[role].theme() is some(theme) {
      frame.put(layout.status, row, "✓ {theme.name()}", strong)
    } else if is_finished(wardrobe.plan, role) {
      frame.put(layout.status, row, "undone", paint.warning)
    }
  }

  add_notes(edit frame, play.notes)
  frame
}

fn add_notes(edit frame: Frame, notes: Notes) {
  for role in plays.roles {
    note = notes.by_role[role] else continue
    style = if note.theme is :color(color) { dyed(color) } else { plain }
    frame.put(10, 1 + role, note.theme.name(), Style {
      ..style,
      dim: note.is_struck,
      strike: note.is_struck,
    })

    // Not every terminal can draw a line through text.
    if note.is_struck { frame.put(9, 1 + role, "✗", plain) }
  }

  before = notes.straight_on else return
  column = Layout.with_notes.scene_column(before) + 1
  frame.put(column, 0, "»", strong)
  for role in plays.roles { frame.put(column, 1 + role, "│", faint) }

  legend = "» straight on"
  frame.put(frame.columns - legend.char_count() - 1, 0, legend, plain)
}

// Adds the cursor to a picture of the cast, and lights up the scenes that its role is in.
pub fn point_at(edit frame: Frame, play: Play, plan: Plan, role: Role, kind: Kind) {
  layout = Layout.of_play(play)
  frame.put(0, 1 + role, "›{play.name(role)}", accent)
  for number, scene in play.chart {
    if not scene.has(role) { continue }
    for other in scene {
      frame.put(layout.scene_column(number), 1 + other, "●", accent)
    }
  }

  (text, style) = piece(plan, role, kind)
  frame.put(layout.kind_column(kind), 1 + role, text.pad_end(12), Style {
    color: style.color,
    reverse: true,
  })
}

fn piece(plan: Plan, role: Role, kind: Kind) -> (Text, Style) {
  if plan[role].look(kind) is some(look) { return (look.name(), dyed(look.color)) }
  (if calls_for(role, kind) { "____________" } else { "" }, faint)
}

// Marks each piece in a picture of the cast that differs from what its role wore before.
pub fn mark_changes(edit frame: Frame, play: Play, before: Plan, after: Plan) {
  layout = Layout.of_play(play)
  for role in plays.roles {
    for kind in Kind.all {
      mark = match (before[role].look(kind), after[role].look(kind)) {
        (none, some(_)) => "+"
        (some(_), none) => "-"
        (was, now) => if was == now { " " } else { "*" }
      }

      frame.put(layout.kind_column(kind) - 1, 1 + role, mark, accent)
    }
  }
}
