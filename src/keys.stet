import extra/term_ui as ui

// Whether any of these characters was typed. Letters work in either case, so that Caps Lock does no
// harm.
pub fn is_typed(chars: Str) -> Bool {
  var was_typed = false
  for char in (chars + chars.upper_ascii()).chars {
    if ui.is_pressed(:char(char)) { was_typed = true }
  }

  was_typed
}
