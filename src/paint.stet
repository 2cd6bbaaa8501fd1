// The colors and small shapes that the screens have in common.
import extra/tui { Frame, Style }
import ./garments { Color }

// Every screen is laid out for this size.
pub const columns = 80
pub const rows = 24

// How far text is kept from the edge of the screen or of a box.
pub const margin = 2

pub const plain = Style {}
pub const faint = Style { dim: true }
pub const strong = Style { bold: true }
pub const accent = Style { color: :magenta, bold: true }
pub const warning = Style { color: :red, bold: true }

// These shades can be read on both dark and light terminals.
table shade(color: Color) -> u8 {
  :red   => 167
  :gold  => 178
  :green => 35
  :blue  => 33
}

pub fn dyed(color: Color) -> Style { Style { color: :numbered(shade(color)) } }

pub fn centered(edit frame: Frame, row: Int, text: Str, style: Style) {
  frame.put((frame.columns - text.char_count()) / 2, row, text, style)
}

// Returns a blank frame with a border.
pub fn box(width: Int, height: Int, style: Style) -> Frame {
  var frame = Frame.new((width, height))
  line = "─".repeat(width - 2)
  frame.put(0, 0, "╭{line}╮", style)
  frame.put(0, height - 1, "╰{line}╯", style)
  for row in 1..height - 1 {
    frame.put(0, row, "│", style)
    frame.put(width - 1, row, "│", style)
  }

  frame
}

// Lists keys along a row, each with what it does.
pub fn key_help(edit frame: Frame, row: Int, keys: [(Str, Str)]) {
  var column = 1
  for (key, action) in keys {
    frame.put(column, row, key, accent)
    column += key.char_count() + 1
    frame.put(column, row, action, faint)
    column += action.char_count() + 2
  }
}
