// Runs the view with no terminal, and reads the screen as a player would: by its headings, and with
// no help from the code that draws it.
import random
import extra/term_ui as ui
import extra/tui { Key }
import ./app { App }
import ./dresser
import ./games { Game }
import ./garments { Kind }
import ./keyboard
import ./plays { Play, Role }
import ./racks { Seat }
import ./rival
import ./samples { cards }
import ./view
import ./wardrobes { Plan }

pub const up = "\x1b[A"
pub const down = "\x1b[B"
pub const left = "\x1b[D"
pub const right = "\x1b[C"
pub const page_up = "\x1b[5~"
pub const page_down = "\x1b[6~"
pub const escape = "\x1b"

// The escape code that leaves the full screen. The game is drawn before it, and plans are printed
// after it.
pub const put_screen_back = "\x1b[?1049l"

// Each key that does something somewhere, but for n, which deals again.
pub const useful_keys: List<Key> = [
  :char('1'),
  :char('2'),
  :char('3'),
  :char(' '),
  :char('h'),
  :char('x'),
  :char('u'),
  :char('b'),
  :char('p'),
  :char('d'),
  :char('q'),
  :char('?'),
  :enter,
  :tab,
  :escape,
  :backspace,
  :delete,
  :up,
  :down,
  :left,
  :right,
  :home,
  :end,
  :page_up,
  :page_down,
]

// Typing 123 takes from the first hook that has a garment. These keys do that on every turn and
// dress nobody, so they lose a game to the computer, whose turns the two Spaces hurry along.
pub const lose_game = "123\r  ".repeat(24)

// The same for both companies, which empties the rack and so draws a game between two people.
pub const draw_game = "123\r".repeat(48)

// With seed 7, these start a game between two people and play four turns. The Larks could then
// finish their first costume with the garment on hook 2.
pub const to_first_costume = "3{"1\r".repeat(4)}"

// The smallest window, the sizes on each side of where the layout spreads out, and a large one.
pub const windows: List<(Int, Int)> = [(80, 24), (81, 27), (80, 28), (133, 51)]

pub fn started(seed: Int, computer: rival.Skill? = none, has_notes: Bool = false) -> App {
  var app = App { ..App.new(seed), has_notes }
  app.start(computer)
  app
}

// Two people have got as far as this.
pub fn app_at(take game: Game) -> App { App { ..started(1), game } }

// The Larks own these garments, have dressed nobody and are about to draft from `offered`.
pub fn app_owning(owned: Str, offered: Str, play: Play = samples.crown) -> App {
  app_at(samples.game_owning(cards(owned), cards(offered), play: play))
}

// The Larks have taken the shoes, and the Queen is in red from head to foot.
pub fn with_queen_fitted() -> App {
  var app = app_owning("red Tudor hat, blue Greek hat, red Deco coat", "red Greek shoes")
  _ = type_keys(edit app, "1 1 1 1")
  app
}

// Returns the app before each draft of a game between two people, and at its end. They take any
// garment. If they never dress anyone, the game goes on until the rack is bare.
pub fn turns(seed: Int, they_dress: Bool, has_notes: Bool = false) -> List<App> {
  var app = started(seed, none, has_notes), rng = random.new(seed)
  var seen: List<App> = [app]
  while not app.game.is_over() {
    app.press(:char(['1', '2', '3'][rng.below(3)]))
    if app.game.phase is :drafting { continue }
    if they_dress { app.fitting = dresser.fullest_plan(app.wardrobe()) }
    app.press(:enter)
    app.dialog = :closed
    seen.push(app)
  }

  seen
}

// Returns the app just after this company has won a game between two people.
pub fn won_by(seat: Seat) -> App {
  for seed in 0..20 {
    end = turns(seed, they_dress: true).last() else continue
    if end.game.phase is :won and end.game.turn == seat { return end }
  }

  panic("seat {seat} won none of those games")
}

pub fn notes_of(app: App) -> List<plays.Notes> {
  app.game.wardrobes.map(wardrobe => wardrobe.play.notes)
}

pub fn render(edit session: ui.Session, edit app: App) -> Text {
  session.render((edit provider) => with ui.View = edit provider { view.show(edit app) }).text()
}

// Returns the text on the screen after these keys are typed in a session that's under way.
pub fn send(edit session: ui.Session, edit app: App, keys: Str) -> Text {
  session.send_keys(keys)
  if keys.ends_with(escape) {
    _ = render(edit session, edit app)
    session.advance(keyboard.escape_wait)
  }

  render(edit session, edit app)
}

pub fn resize(edit session: ui.Session, edit app: App, size: (Int, Int)) -> Text {
  session.resize(size)
  render(edit session, edit app)
}

// Returns the text on the screen after these keys are typed.
pub fn type_keys(edit app: App, keys: Str, size: (Int, Int) = (80, 24)) -> Text {
  var session = ui.Session.new(size)
  _ = render(edit session, edit app)
  send(edit session, edit app, keys)
}

// Returns the app after these keys are typed, starting at the menu.
pub fn after_keys(seed: Int, keys: Str) -> App {
  var app = App.new(seed)
  _ = type_keys(edit app, keys)
  app
}

pub fn frame_of(take app: App, size: (Int, Int) = (80, 24)) -> tui.Frame {
  var shown = app, session = ui.Session.new(size)
  session.render((edit provider) => with ui.View = edit provider { view.show(edit shown) })
}

pub fn screen_of(app: App, size: (Int, Int) = (80, 24)) -> Text { frame_of(app, size).text() }

// Returns the row, the column and the text of the first thing that's in reverse video.
pub fn highlight(app: App) -> (Int, Int, Text) {
  for row, runs in frame_of(app).runs() {
    var column = 0
    for run in runs {
      if run.style.reverse { return (row, column, "{run.text.trim()}") }
      column += run.text.char_count()
    }
  }

  panic("nothing is highlighted")
}

pub fn message_on(screen: Str) -> Str { screen.lines()[22].trim() }
pub fn line_of_keys(screen: Str) -> Str { screen.lines()[23].trim() }

// Returns the column where this text starts.
pub fn column_of(line: Str, text: Str) -> Int {
  (before, some(_)) = line.cut_text(text) else panic("there's no {text} in {line}")
  before.char_count()
}

pub fn row_of(screen: Str, text: Str) -> Int {
  screen.lines().find_where(line => line.contains(text)) else panic("there's no {text} in {screen}")
}

// Returns what's in these columns, without the spaces around it.
pub fn cell(line: Str, column: Int, width: Int) -> Text {
  var text = ""
  for at, char in line.char_list() {
    if column <= at < column + width { text.push_char(char) }
  }

  "{text.trim()}"
}

// One role's row in a picture of a cast. `scenes` has the numbers that stand above its dots.
pub data CastRow { name: Text, scenes: List<Int>, pieces: List<Text>, status: Text }

fn top_of_cast(screen: Str, heading: Str) -> Int {
  screen.lines().find_where(line => line.contains(" {heading} ") and line.contains(" scene 1"))
    else panic("there's no cast under {heading} in {screen}")
}

// Reads the six rows under a heading such as "Larks".
pub fn read_cast(screen: Str, heading: Str) -> List<CastRow> {
  lines = screen.lines()
  top = top_of_cast(screen, heading)
  titles = lines[top]
  lines[top + 1..top + 7].map(line => CastRow {
    name: cell(line, column_of(titles, heading) + 1, 8),
    scenes: [1, 2, 3, 4, 5].filter(number => cell(line, column_of(titles, "{number}"), 1) == "●"),
    pieces: Kind.all.map(kind => cell(line, column_of(titles, kind.name), 12)),
    status: cell(line.replace("│", " "), column_of(titles, "shoes") + 13, 10),
  })
}

// Reads what's between each role's name and its scenes, and then the scenes' numbers.
pub fn read_notes(screen: Str, heading: Str) -> List<Text> {
  lines = screen.lines()
  top = top_of_cast(screen, heading)
  (after_name, chart) = (column_of(lines[top], heading) + 8, column_of(lines[top], "1"))
  lines[top + 1..top + 7].map(line => cell(line, after_name, chart - after_name))
    + [cell(lines[top], chart, 9)]
}

// The rows that a cast should have, if its costumes all match and none has been undone.
pub fn cast_rows(play: Play, plan: Plan) -> List<CastRow> {
  plays.roles.map(role => cast_row(play, plan, role))
}

fn cast_row(play: Play, plan: Plan, role: Role) -> CastRow {
  blank = "____________"
  pieces = Kind.all.map(kind => {
    plan[role].look(kind)?.name() else if plays.calls_for(role, kind) { "{blank}" } else { "" }
  })

  looks = Kind.all.filter_map(kind => plan[role].look(kind))
  CastRow {
    name: play.script.names[role],
    scenes: [1, 2, 3, 4, 5].filter(number => play.chart[number - 1].has(role)),
    pieces,
    status: if pieces.any(piece => piece == blank) {
      ""
    } else if looks.all(look => look.color == looks[0].color) {
      "✓ {looks[0].color.name}"
    } else {
      "✓ {looks[0].period.title}"
    },
  }
}

// Reads the mark before each piece of a cast, as three characters for each role, with . for none.
pub fn read_marks(screen: Str, heading: Str) -> List<Text> {
  lines = screen.lines()
  top = top_of_cast(screen, heading)
  lines[top + 1..top + 7].map(
    line => Kind.all
      .map(kind => {
        cell(line, column_of(lines[top], kind.name) - 1, 1).pad_end(1, '.')
      })
      .join("")
  )
}

// The marks that belong between two pictures of a cast.
pub fn marks_between(now: [CastRow], after: [CastRow]) -> List<Text> {
  plays.roles.map(
    role => [0, 1, 2]
      .map(at => {
        (was, will_be) = (now[role].pieces[at], after[role].pieces[at])
        if was == will_be { return "." }
        if was.starts_with("_") { "+" } else if will_be.starts_with("_") { "-" } else { "*" }
      })
      .join("")
  )
}

// One section of the rack. `keys` has the numbers beside its hooks, and `tag` is as in "12 → Owls".
pub data Section { garments: List<Text>, keys: Text, tag: Text, facing: Text }

// Reads the six sections, from the one at the bottom in the middle, the way that the arrows point.
pub fn read_rack(screen: Str) -> List<Section> {
  lines = screen.lines()
  (top, bottom) = (row_of(screen, "╭"), row_of(screen, "╰"))
  edge = column_of(lines[top], "╭")
  [(1, bottom), (2, bottom), (2, top), (1, top), (0, top), (0, bottom)].map(((across, rail)) => {
    column = edge + 4 + 26 * across
    hooks = if rail == top { lines[top + 1..top + 4] } else { lines[bottom - 3..bottom] }
    (before_arrow, after_arrow) = cell(lines[rail], column, 26).cut_text(" → ")
    Section {
      garments: hooks.map(line => cell(line, column, 20)),
      keys: hooks.map(line => cell(line, column - 2, 1)).join(""),
      tag: after_arrow.map(rest => "{before_arrow.cut_last(' ').1 else ""} → {rest.cut(' ').0}")
        else "",
      facing: cell(lines[rail], column - 5, 20)
          .strip_prefix("facing the ")
          .map(rest => "{rest.cut(' ').0}")
        else "",
    }
  })
}

// Returns the names of the garments in the grid that has this company's name over it.
pub fn read_grid(screen: Str, company: Str) -> List<Text> {
  lines = screen.lines()
  heading = "{company.pad_end(8)}Greek"
  top = row_of(screen, heading)
  edge = column_of(lines[top], heading)
  titles = cell(lines[top], edge, 38)
  var names = List<Text>()
  for line in lines[top + 1..top + 5] {
    for period in ["Greek", "Tudor", "Rococo", "Deco"] {
      letters = cell(line, edge + column_of(titles, period), 3)
      for (letter, kind) in [("H", "hat"), ("C", "coat"), ("S", "shoes")] {
        if letters.contains(letter) { names.push("{cell(line, edge, 7)} {period} {kind}") }
      }
    }
  }

  names
}
