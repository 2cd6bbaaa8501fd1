// Reads the keys that are pressed by themselves, and drops those with Alt or another modifier.
import bytes
import extra/term_ui as ui
import extra/tui { Key }

pub const escape_wait = 10ms

// The library marks every key with Alt but Alt-Esc, which it gives as two Escs together. So an Esc
// is held for a moment, and is dropped if another follows.
type Escape { is_held: Bool = false }

Escape is bytes.Bytes

pub fn on_key(press: fn(Key)) {
  ui.with_state(
    "keyboard",
    "escape",
    Escape {},
    bytes.try_decode<Escape>,
    bytes.encode_to<Escape>,
    (edit escape) => {
      ui.on_event(event => {
        :key(key, :plain) = event else return false
        if key is :escape {
          escape.is_held = not escape.is_held
        } else {
          escape.release(press)
          press(key)
        }

        true
      })

      if escape.is_held and ui.after("escape", escape_wait) { escape.release(press) }
    },
  )
}

fn Escape.release(edit self, press: fn(Key)) {
  if replace(edit @is_held, false) { press(:escape) }
}
