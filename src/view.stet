// Puts the screen together, and passes keys to the app.
import extra/term_ui as ui
import extra/tui { Frame }
import ./app { App }
import ./board
import ./dialogs
import ./games
import ./keyboard
import ./paint
import ./racks { opposite }

// How long the player gets to look at each half of the computer's turn.
pub const computer_pause = 900ms
pub const notch_time = 220ms

pub fn show(edit app: App) {
  ui.with_size((columns, rows) => {
    fits = columns >= paint.columns and rows >= paint.rows
    keyboard.on_key(key => {
      if fits { app.press(key) } else { app.press_while_paused(key) }
      if app.has_quit { ui.quit() }
    })

    if not fits {
      if app.dialog is :confirm_quit(_) { return ui.text(dialogs.quit_question) }
      return ui.text("Enlarge the window to {paint.columns} by {paint.rows}, or press q to quit.")
    }

    if app.spin > 0 {
      if ui.every("spin", notch_time) { app.spin -= 1 }
    } else if app.is_computers_turn() and app.dialog is :closed {
      if ui.after("computer {app.game.phase}", computer_pause) { app.step_computer() }
    }

    ui.canvas((edit frame) => {
      page = table_top(app, gap: if rows >= paint.rows + 4 { 1 } else { 0 })
      frame.put_frame((columns - page.columns) / 2, (rows - page.rows) / 2, page)
    })
  })
}

// `gap` is the number of blank rows between the parts.
fn table_top(app: App, gap: Size) -> Frame {
  var page = Frame.new((paint.columns, paint.rows + 4 * gap))
  game = app.game
  page.put_frame(0, 0, board.scores(game))
  page.put_frame(1, 1 + gap, board.rack(game, app.spin, app.just_struck))
  for seat in 0..2 {
    page.put_frame(
      board.company_column(seat),
      10 + 2 * gap,
      board.collection(game.wardrobes[seat], seat),
    )
  }

  page.put_frame(paint.margin, 15 + 3 * gap, cast(app))

  // The dialogs that are about costumes leave the cast in sight.
  area = (paint.columns, 14 + 2 * gap)
  whole = (paint.columns, page.rows - 2)
  match app.dialog {
    :closed => if not app.has_begun { page.put_frame(0, 0, dialogs.menu(app.has_notes, whole)) }
    :rules => page.put_frame(0, 0, dialogs.rules(whole))
    :confirm_quit(_) => page.put_frame(25, 4 + gap, dialogs.confirm_quit())
    :picker(selected) => page.put_frame(0, 1, dialogs.picker(app, selected, area))
    :hint(hint) => page.put_frame(0, 1, dialogs.hint(app, hint, area))
    :printout(first_line) => page.put_frame(0, 0, dialogs.printout(app, first_line, whole))
  }

  page.put(1, page.rows - 2, app.message, paint.strong)
  paint.key_help(edit page, page.rows - 1, keys(app))
  page
}

fn cast(app: App) -> Frame {
  seat = if app.is_peeking { opposite(app.game.turn) } else { app.game.turn }
  wardrobe = app.game.wardrobes[seat]
  if app.game.phase is not :dressing or app.is_peeking {
    return board.cast(wardrobe, wardrobe.plan, games.company_names[seat])
  }

  var frame = board.cast(wardrobe, app.fitting, games.company_names[seat])
  if app.is_computers_turn() {
    board.mark_changes(edit frame, wardrobe.play, wardrobe.plan, app.fitting)
  } else {
    board.point_at(edit frame, wardrobe.play, app.fitting, app.role, app.kind)
  }

  frame
}

fn keys(app: App) -> List<(Str, Str)> {
  match (app.dialog, app.game.phase) {
    (:closed, _) if not app.has_begun => [
      ("1 2 3", "start"),
      ("d", "notes on or off"),
      ("?", "how to play"),
      ("q", "quit"),
    ]
    (:rules, _) => [("Any key", "back")]
    (:confirm_quit(_), _) => [("y", "quit"), ("Any other key", "play on")]
    (:picker(_), _) => [("↑↓", "choose"), ("Space or 1-9", "put on"), ("Esc", "back")]
    (:hint(hint), _) if app.can_follow(hint) => [("Enter", "do it"), ("Esc", "back")]
    (:hint(_), _) => [("Esc", "back")]
    (:printout(_), _) => [
      ("↑↓", "scroll"),
      ("Esc", "see the table"),
      ("n", "new game"),
      ("q", "quit and print"),
    ]
    (:closed, _) if app.is_computers_turn() => [("Space", "hurry the Owls"), ("q", "quit")]
    (:closed, :drafting) => [
      ("1 2 3", "take a garment"),
      ("h", "hint"),
      ("Tab", "other cast"),
      ("?", "rules"),
      ("q", "quit"),
    ]
    (:closed, :dressing) => dressing_keys(app.game.can_put_back())
    (:closed, :won) => [
      ("p", "wardrobe plan"),
      ("n", "new game"),
      ("Tab", "other cast"),
      ("q", "quit"),
    ]
    (:closed, :drawn) => [("n", "new game"), ("Tab", "other cast"), ("q", "quit")]
  }
}

fn dressing_keys(can_put_back: Bool) -> List<(Str, Str)> {
  var listed: List<(Str, Str)> = [
    ("←↑↓→", "move"),
    ("Space", "put on"),
    ("x", "off"),
    ("u", "undo"),
  ]
  if can_put_back { listed.push(("b", "put back")) }
  listed + [("h", "hint"), ("Enter", "end"), ("?", "rules")]
}
