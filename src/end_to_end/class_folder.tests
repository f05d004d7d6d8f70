// Helpers for a lesson in the folder "class", where Ani is usually working on Pawn 1.
import file_details
import server/scenarios {
  HostProcess, main_host, read_file_bytes, run_command, start_command, write_file,
}
import ../samples { game }
import ../work { Slot, Work }
import ./machine { files, leave, open_window }

pub const not_saving = "Your work isn't being saved."
pub const not_read = "Some of your saved work couldn't be read."
pub const fresh_row = "Davit  │ × [░░░]░░░│░░░│"

pub fn join_class(options: Str) -> HostProcess { open_window("--class class {options}") }

pub fn pawn_1(pupil: Str) -> HostProcess { join_class("--pupil '{pupil}' --grade pawn --number 1") }

// Returns the lines of a report that succeeds.
pub fn report(options: Str = "") -> List<Text> {
  printed = run_command("--class class --report {options}")
  expect printed.exit_code == 0 and printed.stderr == ""
  printed.stdout.lines().map(line => "{line}")
}

const anis_file_name = "ani.pawn.1.work"
pub const anis_path = "class/{anis_file_name}"

pub fn anis_work() -> Work {
  slot = Slot.of(anis_file_name) else panic("that's a file of work")
  contents = read_file_bytes(anis_path) else panic("she has worked")
  slot.decode(contents) else panic("it's whole")
}

pub fn set_anis_mode(mode: Int) {
  main_host().run_function(() => {
    file_details.chmod("class/{anis_file_name}", mode) catch e { panic("{e}") }
  })
}

// Ani's file as someone might alter it who knew about the checksum.
pub fn forged(alter: fn(edit Work)) -> List<u8> {
  var kept = anis_work()
  alter(edit kept)
  kept.encode()
}

// Has the work say that Mariam beat Narek, though that game is legible.
pub fn break_a_rule(edit kept: Work) { kept.progress.moves.push([(game(1, 2), :ink(:win))]) }

// Ani's file from another folder, where she pressed these keys.
pub fn from_elsewhere(keys: Str) -> List<u8> {
  window = start_command("--class other --pupil Ani -g pawn -n 1", has_terminal: true)
  leave(window, "{keys}q")
  path = "other/{anis_file_name}"
  contents = read_file_bytes(path) else panic("she has worked")
  scenarios.remove_file(path)
  contents
}

pub fn solved_file() -> List<u8> { from_elsewhere("hh\r".repeat(6)) }

// What the report says of that file.
pub const solved_line = "Ani: Pawn 1, solved, 6 hints"

// What has been added to the name of each file that was set aside, with its contents.
pub fn set_aside() -> List<(Text, List<u8>)> {
  files().sorted().filter_map(path => {
    ("{try path.strip_prefix("{anis_path}.")}", try read_file_bytes(path))
  })
}
