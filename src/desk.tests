// Runs the whole view with no terminal and no class folder.
import extra/term_ui as ui
import extra/tui
import ./app { App }
import ./grade { Grade }
import ./round { PuzzleNumber, Round }
import ./view
import ./work { PuzzleId }

// These are in columns and rows. The program accepts nothing less than the first.
pub const smallest_size: (Size, Size) = (80, 23)
pub const usual_size: (Size, Size) = (80, 24)

pub data Desk { state: App, session: ui.Session }

pub fn Desk.at_menu(size: (Size, Size) = smallest_size) -> Desk {
  Desk { state: App {}, session: ui.Session.new(size) }
}

pub fn Desk.at_puzzle(
  level: Grade,
  number: PuzzleNumber,
  size: (Size, Size) = smallest_size,
) -> Desk {
  var desk = Desk.at_menu(size)
  desk.state.open(PuzzleId { level, number })
  desk
}

pub fn Desk.current(self) -> edit Round {
  if edit @state.current is some(current) { return current }
  panic("a puzzle was started")
}

pub fn Desk.frame(edit self) -> tui.Frame {
  @session.render((edit provider) => with ui.View = edit provider { view.show(edit @state) })
}

// Types the keys, and returns the text on the screen.
pub fn Desk.press(edit self, typed: Str) -> Text {
  @session.send_keys(typed, uses_alt: false)
  @frame().text()
}
