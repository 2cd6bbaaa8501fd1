// Reads the keys that are pressed by themselves, and drops those with Alt or another modifier.
import extra/term_ui as ui
import extra/tui { Key }

pub const escape_wait = 10ms

// The library marks every key with Alt but Alt-Esc, which it gives as two Escs together. So an Esc
// is held for a moment, and is dropped if another follows.
pub fn on_key(press: fn(Key)) {
  ui.with_state("keyboard", "escape", false, read_flag, write_flag, (edit is_held) => {
    ui.on_event(event => {
      :key(key, :plain) = event else return false
      if key is :escape {
        is_held = not is_held
      } else {
        release_escape(edit is_held, press)
        press(key)
      }

      true
    })

    if is_held and ui.after("escape", escape_wait) { release_escape(edit is_held, press) }
  })
}

fn release_escape(edit is_held: Bool, press: fn(Key)) {
  if replace(edit is_held, false) { press(:escape) }
}

// The library keeps a component's state as bytes.
fn write_flag(flag: Bool, edit kept: List<u8>) {
  kept.push(if flag { 1 } else { 0 })
}

fn read_flag(kept: [u8]) -> Bool? { (try kept.first()) == 1 }
