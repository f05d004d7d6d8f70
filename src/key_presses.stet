// Reads the keys that are pressed.
import extra/term_ui as ui

// The library would suspend the game, which would keep hold of its pupil's name. Call this before
// anything else sees the key.
pub fn ignore_ctrl_z() {
  ui.intercept_keys(event => event is :key(:char('z' | 'Z'), held) and held.has_ctrl)
}

// Whether any of these characters was typed. Letters work in either case, so that Caps Lock does no
// harm.
pub fn is_typed(chars: Str) -> Bool {
  var was_typed = false
  for char in (chars + chars.upper_ascii()).chars {
    if ui.is_pressed(:char(char)) { was_typed = true }
  }

  was_typed
}
