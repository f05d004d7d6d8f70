// smudged [--grade GRADE] [--number N] [--class FOLDER [--pupil NAME]]
// smudged --class FOLDER --report [--pupil NAME] [--grade GRADE] [--number N]
//
// A deduction game: restore a chess tournament's results from a few totals and remarks.
import cli
import io
import screen_io { ScreenIo }
import sockets
import system
import terminal
import extra/term_ui as ui
import ./app { App }
import ./classroom { AlreadyPlaying }
import ./grade { Grade }
import ./name { Name }
import ./question { Question }
import ./report { Filter, Report }
import ./round { PuzzleNumber }
import ./view

// Restore a chess tournament's smudged results from a few totals and the children's remarks.
data Options {
  level: Grade?,          // skip the menu, and start a puzzle of this grade
  number: PuzzleNumber?,  // which puzzle, so that a class can share one
  class: cli.File?,       // keep each pupil's work in this folder
  pupil: Name?,           // who is playing, so that the game doesn't ask
  report: Bool,           // print the class's work, narrowed by any pupil, grade and number
} where class is not none or (pupil is none and not report), "--pupil and --report need --class"

Options is cli.Cli {
  level as "-g --grade", number as "-n --number", class as "--class FOLDER", pupil as "--pupil NAME"
}

// How long the program has to finish after a signal such as SIGTERM.
const time_to_stop = 5s

fn save(folder: Path, edit app: App) {
  if edit app.book is some(book) { classroom.save(folder, edit book, edit app.current) }
}

fn open_chosen_puzzle(folder: Path, edit app: App) {
  edit book = app.book else return
  puzzle = app.to_open.take() else return
  app.current = classroom.open(folder, edit book, puzzle)
}

fn try_typed_name(folder: Path, edit app: App) {
  edit asked = app.name_question else return
  pupil = asked.answer.take() else return
  book = classroom.sign_in(folder, pupil) catch e {
    asked.objection = match e {
      AlreadyPlaying(other) => other.message()
      io.Error(reason) => "The class folder can't be used: {reason}"
    }

    return
  }

  app.begin(book)
}

// Takes over the terminal, runs the view until it ends, and then puts the terminal back.
fn run_on_screen(edit app: App, class: Path?) -> ui.Ending {
  (ending, received) = terminal.full_screen(time_to_stop, screen => with ScreenIo = screen.io() {
    ui.run(edit app, (edit draft, edit provider) => with ui.View = edit provider {
      view.show(edit draft)

      // Nothing is painted until this returns, so a change is on the disk before it's on the
      // screen.
      if class is some(folder) {
        try_typed_name(folder, edit draft)
        if draft.record_work() { save(folder, edit draft) }
        open_chosen_puzzle(folder, edit draft)
      }
    })
  })

  // The disk may have recovered since the last change.
  if class is some(folder) { save(folder, edit app) }

  // If a signal stopped the program, it exits by that signal once main has returned.
  if received is some(signal) { Signals.exit_with_signal(signal) }
  ending
}

fn print_report(folder: Path, filter: Filter) -> u8 {
  claim never uses files except [files.read]

  found = classroom.read_all(folder, slot => filter.allows(slot)) catch e {
    return io.report(1, "smudged: can't read the class folder: {e}")
  }

  made = Report.of(found)
  Console.print(made.text())
  for slot in made.damaged {
    Log.line("smudged: {classroom.path_of(folder, slot).display()} is damaged, or can't be read")
  }

  if made.damaged.is_empty() { 0 } else { 1 }
}

fn join_class(folder: Path, pupil: Name?, edit app: App) {
  classroom.prepare(folder)
  if pupil is some(given) {
    app.begin(classroom.sign_in(folder, given))
    open_chosen_puzzle(folder, edit app)
  } else {
    app.name_question = Question {}
  }
}

fn play(options: Options) -> u8 {
  var app = App { number: options.number, skips_menu: options.level is not none }
  if options.level is some(level) { app.level = level }
  class = options.class?.path()
  if class is some(folder) {
    join_class(folder, options.pupil, edit app) catch e {
      return match e {
        AlreadyPlaying(other) => io.report(1, "smudged: {system.unquoted_line(other.message())}")
        io.Error(reason) => io.report(1, "smudged: can't use the class folder: {reason}")
      }
    }
  } else {
    app.begin(none)
  }

  ending = run_on_screen(edit app, class) catch e {
    return io.report(1, "smudged: can't use the terminal: {e}")
  }

  match ending {
    :quit => 0
    :interrupted => 130  // as a shell reports Ctrl-C
  }
}

fn main() -> u8 {
  options = cli.read<Options>("smudged") catch e { return cli.report(e) }
  if options.report and options.class is some(folder) {
    filter = Filter { pupil: options.pupil, level: options.level, number: options.number }
    return print_report(folder.path(), filter)
  }

  // Ctrl-Z comes as a signal while the game is starting, and during its last save.
  sockets.receive_signals([:tstp], _ => play(options))
}
