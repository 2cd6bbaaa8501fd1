// The menu, and the boxes that open over it or the table. The quit question has a size of its own,
// and each of the others fills an area of the given columns and rows.
import extra/tui { Frame, Style }
import ./app { App, printout_rows }
import ./board
import ./garments { Garment }
import ./hints { Hint }
import ./paint { accent, dyed, faint, margin }
import ./plays { Play, Role }
import ./wardrobes

fn titled(title: Str, area: (Int, Int)) -> Frame {
  var frame = paint.box(area.0, area.1, accent)
  frame.put(margin, 0, " {title} ", accent)
  frame
}

// The columns of a row in the picker, after its number.
const name_column = 4
const mismatch_column = 24
const note_column = 34
const note_width = 12

pub fn picker(app: App, selected: Size, area: (Int, Int)) -> Frame {
  var frame = titled("Which {app.kind.name} for the {app.wardrobe().play.name(app.role)}?", area)
  choices = app.choices()
  required = app.wardrobe().play.theme_for(app.role)

  // The column for a broken note takes up no room if the role has none.
  wearers_column = note_column + if required is none { 0 } else { note_width }
  room = frame.rows - 2
  first = max(selected + 1 - room, 0)
  for at in first..min(first + room, choices.size) {
    garment = choices[at]
    row = 1 + at - first
    if at < 9 { frame.put(margin, row, "{at + 1}", accent) }
    frame.put(name_column, row, garment.name(), Style {
      ..dyed(garment.look.color),
      reverse: at == selected,
    })

    var costume = app.fitting[app.role]
    costume.set(garment.kind, garment.look)
    if not costume.matches() { frame.put(mismatch_column, row, "mismatch", paint.warning) }
    if required is some(theme) and not theme.allows(garment.look) {
      frame.put(note_column, row, "not {theme.name()}", paint.warning)
    }

    (remark, style) = wearers(app, garment)
    frame.put(wearers_column, row, remark, style)
  }

  if first + room < choices.size { frame.put(margin, frame.rows - 1, " ↓ more ", accent) }
  frame
}

// Says what putting this garment on would mean for those who wear it now.
fn wearers(app: App, garment: Garment) -> (Text, Style) {
  play = app.wardrobe().play
  losers = wardrobes.competitors(play, app.fitting, app.role, garment)
  if not losers.is_empty() { return ("taken from {names(play, losers)}", paint.warning) }

  sharers = plays.roles.filter(role => role != app.role and app.fitting[role].has(garment))
  (if sharers.is_empty() { "" } else { "shared with {names(play, sharers)}" }, faint)
}

fn names(play: Play, who: [Role]) -> Text { who.map(role => "{play.name(role)}").join(", ") }

// Shows what every role would wear, in the same columns as the present cast, which is below it.
pub fn hint(app: App, hint: Hint, area: (Int, Int)) -> Frame {
  var frame = titled("Hint", area)
  wardrobe = app.wardrobe()
  frame.put(
    margin,
    1,
    match hint.pick {
      some(pick) => {
        verb = if pick.garment.kind is :shoes { "complete" } else { "completes" }
        "The {pick.garment.name()} on hook {pick.hook + 1} {verb} a costume."
      }
      none if app.can_follow(hint) => "The garments that you own can complete a costume."
      none => "Whichever garment you take, those that you own can complete a costume."
    },
    paint.strong,
  )

  newcomers = wardrobes.finished_roles(hint.plan)
    .filter(role => not wardrobes.is_finished(wardrobe.plan, role))
  frame.put(margin, 2, "Newly dressed: {names(wardrobe.play, newcomers)}", paint.plain)
  if hint.pick is some(pick) and app.game.would_strike(pick.hook) {
    frame.put(
      margin,
      3,
      "Taking it strikes a rival's note, so it can't be put back.",
      paint.warning,
    )
  }

  var cast = board.cast(wardrobe, hint.plan, "After")
  board.mark_changes(edit cast, wardrobe.play, app.shown_plan(), hint.plan)
  frame.put_frame(margin, 4, cast)
  frame.put(
    margin,
    12,
    "+ put on    * changed    - taken off    The cast as it is now is below.",
    faint,
  )
  frame
}

pub fn printout(app: App, first_line: Size, area: (Int, Int)) -> Frame {
  var frame = titled("Curtain up!", area)
  lines = app.printout_lines()[first_line..].list()
  top = (frame.rows - printout_rows) / 2
  for row, line in lines.first_items(printout_rows) {
    frame.put(4, top + row, line, if first_line + row == 0 { paint.strong } else { paint.plain })
    dye_looks(edit frame, 4, top + row, line)
  }

  if lines.size > printout_rows { frame.put(margin, frame.rows - 1, " ↓ more ", accent) }
  frame
}

// Colors each phrase such as "red Tudor" in a line of ASCII that's already drawn.
fn dye_looks(edit frame: Frame, column: Int, row: Int, line: Str) {
  for color in garments.Color.all {
    for period in garments.Period.all {
      name = garments.Look { color, period }.name()
      for at in 0..line.size {
        if line.bytes[at..].starts_with(name) { frame.put(column + at, row, name, dyed(color)) }
      }
    }
  }
}

const clothes_rail: List<Str> = [
  `   _?_        _?_        _?_        _?_   `,
  ` /|\ /|\    (\ V /)    /| : |\    /\ V /\ `,
  `/_| V |_\    \   /    |_| : |_|   \| : |/ `,
  `  | : |      /   \      | : |      | : |  `,
  `  |_:_|     /_/_\_\     |/ \|      /_^_\  `,
]

pub fn menu(has_notes: Bool, area: (Int, Int)) -> Frame {
  var frame = paint.box(area.0, area.1, faint)
  top = (frame.rows - 18) / 2
  paint.centered(edit frame, top, "ONE WARDROBE, WHOLE CAST", accent)
  paint.centered(edit frame, top + 1, "Two companies, two plays, one spinning rack.", paint.plain)
  paint.centered(edit frame, top + 3, "o{"═".repeat(48)}o", faint)
  for row, line in clothes_rail {
    for at, color in garments.Color.all {
      frame.put(19 + 11 * at, top + 4 + row, line[11 * at..11 * at + 9], dyed(color))
    }
  }

  choices = ["Play an apprentice", "Play a wardrobe master", "Play a friend at this keyboard"]
  for at, choice in choices {
    frame.put(24, top + 11 + 2 * at, "{at + 1}", accent)
    frame.put(27, top + 11 + 2 * at, choice, paint.plain)
  }

  frame.put(24, top + 17, "d", accent)
  frame.put(27, top + 17, "Director's notes: {if has_notes { "on" } else { "off" }}", paint.plain)
  frame
}

// These fill the box in the smallest window, which leaves no room for blank lines.
pub const rule_lines: List<(Str, Str)> = [
  ("Win", "Be the first company to dress all six of its roles."),
  ("Take", "Press 1, 2 or 3 for a garment in the section facing you. The rack"),
  ("", "turns that many notches, and its tags show what your rival will get."),
  ("Dress", "Fill a role's blanks with pieces all of one color, or of one period."),
  ("", "The grids show the Hats, Coats and Shoes that each company owns."),
  ("", "Whatever is in one row or one column of a grid matches."),
  ("Share", "A garment can be in any number of costumes, so long as no two of"),
  ("", "those roles have a ● in the same scene."),
  ("Change", "Rearrange all that you like, but every costume that was finished"),
  ("", "has to be finished again before your turn ends."),
  ("Notes", "With director's notes on, a role wears only the color or period"),
  ("", "beside its name. That note is struck (✗) if your rival gets all four"),
  ("", "such hats, coats or shoes, and the role calls for that kind."),
  ("", "Scenes joined by » go straight on: nothing that's worn in the first"),
  ("", "can be on another role in the second. That note is never struck."),
  ("Keys", "Arrows  move about the cast       h      show a hint"),
  ("", "Space   put a garment on          Tab    see the other cast"),
  ("", "x       take it off               Enter  end your turn"),
  ("", "u       undo costume changes      q      quit"),
  ("", "b       put back this turn's garment, unless it struck a note"),
]

pub fn rules(area: (Int, Int)) -> Frame {
  var frame = titled("How to play", area)
  top = (frame.rows - rule_lines.size + 1) / 2
  for row, (heading, line) in rule_lines {
    frame.put(margin, top + row, heading, paint.strong)
    frame.put(10, top + row, line, paint.plain)
  }

  frame
}

pub const quit_question = "Abandon this game? (y/n)"

pub fn confirm_quit() -> Frame {
  var frame = paint.box(30, 3, accent)
  paint.centered(edit frame, 1, quit_question, paint.strong)
  frame
}
