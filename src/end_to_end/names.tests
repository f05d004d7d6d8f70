// Joining a class: the question of the name, and one window for each.
import io
import server/scenarios {
  CommandResult, main_host, run_command, set_disk_fault, start_command, write_file,
}
import ../key_codes { backspace_key, escape_key, right_key }
import ./class_folder { join_class, pawn_1, report }
import ./machine { files, is_folder, leave, on_machine, press, screen }

const question = "What's your name?"

test "a bad name is refused, and so is a name with no class" with scenarios {
  on_machine(() => {
    for pupil in ["../Ani", "Անի", "7", "a".repeat(21)] {
      refused = run_command("--class class --pupil {pupil}", has_terminal: true)
      expect refused.exit_code == 2
      expect run_command("--class class --pupil {pupil}").stderr.contains("an English letter")
    }

    expect run_command("--pupil Ani").exit_code == 2
    expect files().is_empty() and not is_folder("class")
  })
}

test "a folder that can't be written is refused" with scenarios {
  on_machine(() => {
    leave(pawn_1("Ani"), "wq")
    set_disk_fault(:full)
    refused = run_command("--class class --pupil Ani")
    expect refused.exit_code == 1 and refused.stderr.contains("can't use the class folder")
  })
}

test "the game asks for a name, in which q is a letter" with scenarios {
  on_machine(() => {
    window = join_class("")
    asked = screen(window)
    expect asked.contains(question) and press(window, "\r") == asked
    expect press(window, "ք").contains("Switch the keyboard to English.")
    expect press(window, "q{backspace_key}") == asked
    drawn = press(window, "qnarik 2\r")
    expect drawn.contains("Sheet · qnarik 2") and drawn.contains("Puzzle number: any")
  })
}

test "a name that isn't allowed is explained, and Esc quits" with scenarios {
  on_machine(() => {
    window = join_class("")
    drawn = press(window, each("../Ani", "7", "Ani?", "Zoé", "abcdefghijklmnopqrstu") + "\r")
    expect drawn.contains(question) and drawn.contains("begins with an English letter")
    expect not press(window, backspace_key).contains("English letter")
    leave(window, escape_key)
    expect files().is_empty()
  })
}

test "the question of the name stays while the folder can't be used" with scenarios {
  on_machine(() => {
    window = join_class("")
    main_host().run_function(() => io.remove("class") catch e { panic("{e}") })
    write_file("class", "a plain file")
    drawn = press(window, "Ani\r")
    expect drawn.contains(question) and drawn.contains("The class folder can't be used: \"class/")
    scenarios.remove_file("class")
    main_host().run_function(() => io.make_folders("class") catch e { panic("{e}") })
    expect press(window, "\r").contains("Sheet · Ani")
  })
}

test "a puzzle that the options chose opens after the name, and no key is lost" with scenarios {
  on_machine(() => {
    leave(pawn_1("Ani"), "wq")
    drawn = press(join_class("--grade pawn --number 1"), "ANI\r{right_key}l")
    expect drawn.contains("Ani  Pawn puzzle 1") and drawn.contains("Davit  │ × │ 1 [ 0 ]")
  })
}

test "a spelling is only fixed once work is kept" with scenarios {
  on_machine(() => {
    leave(pawn_1("ANI"), "q")
    leave(pawn_1("Ani"), "wq")
    leave(pawn_1("ani"), "n2\rwq")
    expect report() == [1, 2].map(number => "Ani: Pawn {number}, 4 games to go, no hints")
  })
}

test "two pupils play at once, but a name is open in only one window" with scenarios {
  on_machine(() => {
    (ani, hayk) = (pawn_1("Ani"), pawn_1("Hayk"))
    ani.type_text("w")
    expect press(hayk, "l").contains("Davit  │ × [ 0 ]")
    expect report()
      == ["Ani: Pawn 1, 4 games to go, no hints", "Hayk: Pawn 1, 4 games to go, no hints"]
    expect run_command("--class class --pupil ani")
      == CommandResult { exit_code: 1, stderr: "smudged: Ani is already playing.\n" }

    third = join_class("")
    drawn = press(third, "ani\r")
    expect drawn.contains("Ani is already playing.") and drawn.contains(question)
    leave(ani, "q")
    leave(hayk, "q")
    expect press(third, "\r1\r").contains("Davit  │ × [ 1 ]")
    expect run_command("--class class --pupil Ani").stderr.contains("already playing")
    expect screen(pawn_1("Hayk")).contains("Davit  │ × [ 0 ]")
  })
}

test "of three windows that ask for a name at once, one gets it" with scenarios {
  on_machine(() => {
    windows = simulate(only: [], () => {
      started = ["Ani", "ani", "ANI"].map(
        pupil => start_command("--class class --pupil {pupil}", has_terminal: true)
      )
      scenarios.wait(1m)
      started
    })

    expect windows.count(window => screen(window).contains("Puzzle number")) == 1
    expect windows.count(window => window.exit_code() == 1) == 2
  })
}
