// A whole class plays the built program, PROGRAM, at once and in a real folder.
import exec { any_argument, any_program, path_argument }
import io
import tasks
import ./window { Window }

const class_size = 30

// The names are as long as they may be.
fn name_of(pupil: Int) -> Text { "Anna-Maria Hakob {pupil.zero_pad(3)}" }

fn in_class(folder: Path, options: [Text]) -> exec.Command {
  program = Env.get("PROGRAM") else panic("PROGRAM isn't set")
  any_program("{program}", ["--class={path_argument(folder)}/class"] + options)
}

fn report(folder: Path) -> Text {
  printed = exec.run(in_class(folder, ["--report"]))
  (printed.output_if_ok()
    else panic("the report failed: {printed.error.utf8_lossy()}")).utf8_lossy()
}

fn play(folder: Path, pupil: Int) {
  var first = Window.open(in_class(folder, []))
  first.press("", "What's your name?")
  first.press("{name_of(pupil)}\r{"\x1b[B".repeat(4)}{Int.max_value()}\r", "12 games to go")
  first.press("wdwdl", "[ 0 ]")
  _ = report(folder)

  refused = exec.run(in_class(folder, ["--pupil={name_of(pupil).upper_ascii()}"]))
  if refused.code() != 1 or not refused.error.contains("{name_of(pupil)} is already playing.") {
    panic("the name wasn't refused")
  }

  first.kill()
  var second = Window.open(in_class(folder, ["--pupil={name_of(pupil)}"]))
  second.press("", "c carry on with Queen {Int.max_value()}")
  second.press("c", "[ 0 ]")
  second.press("u", "[ ½ ]")
  second.quit()
}

fn main() {
  io.with_temp_folder(folder => {
    _ = tasks.map_index(class_size, pupil => play(folder, pupil))
    expected = List.filled_by(class_size, pupil => {
      "{name_of(pupil)}: Queen {Int.max_value()}, 11 games to go, no hints\n"
    })

    if report(folder) != expected.join("") { panic("the report is {report(folder)}") }
  })
}
