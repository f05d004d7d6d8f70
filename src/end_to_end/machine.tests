// The tests in this folder run copies of the real main on a simulated machine, each in a window of
// 80 by 24. These helpers work the machine and its windows.
import extra/tui
import server/scenarios { HostProcess, main_host, start_command }
import ../main

pub fn on_machine(story: fn()) { scenarios.run(main.main, autostart: false, story) }

pub fn open_window(options: Str) -> HostProcess {
  window = start_command(options, has_terminal: true)
  scenarios.wait(1s)
  window
}

pub fn screen(window: HostProcess) -> Text {
  var pane = tui.Pane.new(80, 24, 0)
  _ = pane.push(window.terminal_output().bytes)
  pane.frame(0).text()
}

// Types the keys, and returns the screen once the program has dealt with them.
pub fn press(window: HostProcess, keys: Str) -> Text {
  window.type_text(keys)
  scenarios.wait(1s)
  screen(window)
}

// Types the keys, the last of which has to end the program with no question.
pub fn leave(window: HostProcess, keys: Str) {
  window.type_text(keys)
  expect window.wait_for_exit(1s) == 0
}

pub fn kill(window: HostProcess) {
  window.signal(:kill)
  expect window.wait_for_exit(1s) is not none
}

pub fn files() -> List<Text> { main_host().edit_disk(disk => disk.files.keys()) }

pub fn is_folder(path: Str) -> Bool { main_host().edit_disk(disk => disk.is_folder(path)) }
