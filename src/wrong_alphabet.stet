// Tells a pupil whose keyboard is set to Armenian or Russian why the letter keys do nothing.
import unicode
import extra/term_ui as ui
import ./styles { urgent }

// A list keeps its keys to itself, so we can't ask whether the screen listens for one. Instead, any
// key lifts the notice, and a key that nothing takes puts it back.
pub type Notice = absent | shown | just_lifted

fn is_armenian_or_russian(char: Char) -> Bool {
  char is 'А'..='я' | 'Ё' | 'ё' or (unicode.is_letter(char) and unicode.script(char) is :armenian)
}

// Sees each key before the screen does, and keeps those letters from it.
pub fn watch(edit notice: Notice) {
  ui.intercept_keys(event => {
    :key(key, _) = event else return false
    if key is :char(char) and is_armenian_or_russian(char) {
      notice = :shown
      return true
    }

    notice = if notice is :shown { :just_lifted } else { :absent }
    false
  })
}

// Call this after all the other keys of a screen, or of a dialog.
pub fn keep_if_unheard(edit notice: Notice) {
  ui.on_event(event => {
    if event is :key(_, _) and notice is :just_lifted { notice = :shown }
    false
  })
}

// Covers the bottom line of whatever has been drawn.
pub fn show(notice: Notice) {
  if notice is not :shown { return }
  ui.overlay(:bottom_left, width: :fill, () => {
    ui.text(" Switch the keyboard to English.", style: urgent)
  })
}
