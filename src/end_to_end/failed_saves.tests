// Playing and quitting while the disk fails.
import random
import extra/tui
import server/scenarios { HostProcess, run_command, set_disk_fault, start_command }
import ../key_codes { ctrl_c, right_key }
import ../screen_parts { square }
import ../tournament { games_of }
import ./class_folder { not_read, not_saving, pawn_1, report }
import ./machine { kill, leave, on_machine, press, screen }

const asks_to_quit = "Quit, and lose your unsaved work?"

test "play goes on while the disk is full, and a later change saves everything" with scenarios {
  on_machine(() => {
    first = pawn_1("Ani")
    expect not press(first, "w").contains(not_saving)
    set_disk_fault(:full)
    drawn = press(first, "{right_key}l")
    expect drawn.contains("Davit  │ × │ 1 [ 0 ]") and drawn.contains(not_saving)
    expect press(first, "q").contains(asks_to_quit)
    expect press(first, "n") == drawn
    set_disk_fault(:ok)
    expect not press(first, "{right_key}d").contains(not_saving)
    kill(first)
    expect screen(pawn_1("Ani")).contains("Davit  │ × [ 1 ] 0 │ ½ │")
  })
}

test "unsaved work is saved by a change to another puzzle, or by quitting" with scenarios {
  on_machine(() => {
    first = pawn_1("Ani")
    set_disk_fault(:full)
    expect press(first, "w?").contains(not_saving) and press(first, "?n").contains(not_saving)
    drawn = press(first, "2\r")
    expect drawn.contains("Pawn puzzle 2") and drawn.contains(not_saving)
    set_disk_fault(:ok)
    if each(true, false) {
      expect not press(first, "h").contains(not_saving)
      kill(first)
    } else {
      expect press(first, "q").contains(asks_to_quit)
      leave(first, "y")
    }

    expect screen(pawn_1("Ani")).contains("Davit  │ × [ 1 ]")
  })
}

test "starting a puzzle while saving fails doesn't ask, and loses nothing" with scenarios {
  on_machine(() => {
    window = pawn_1("Ani")
    _ = press(window, "w")
    set_disk_fault(:full)
    drawn = press(window, "{right_key}ln2\r")
    expect drawn.contains("Pawn puzzle 2") and drawn.contains(not_saving)
    set_disk_fault(:ok)
    _ = press(window, "w")
    expect report()
      == ["Ani: Pawn 1, 3 games to go, no hints", "Ani: Pawn 2, 4 games to go, no hints"]
  })
}

// The words on the screen, apart from the notice and the blank row that it takes.
fn words_of(drawn: Str) -> List<Text> {
  drawn.replace(not_saving, "").words().filter(word => word != "│").map(word => "{word}")
}

test "until she quits, a full disk changes nothing for a pupil but the notice" with scenarios {
  on_machine(() => {
    var rng = random.new(each(0..6))
    choices: List<Str> = ["w", "l", "u", "hh\r", right_key, "n1\r", "n2\r", "nc"]
    typed = List.filled_by(15, _ => choices[rng.below(choices.size)])
    usual = start_command("--class other --pupil Ani -g pawn -n 1", has_terminal: true)
    window = pawn_1("Ani")
    expected = (["w"] + typed).map(keys => words_of(press(usual, keys)))
    set_disk_fault(:full)
    expect (["w"] + typed).map(keys => words_of(press(window, keys))) == expected
    set_disk_fault(:ok)
    leave(window, "qy")
    expect run_command("--class class --report") == run_command("--class other --report")
  })
}

test "q asks about an unsaved solving, even from another puzzle" with scenarios {
  on_machine(() => {
    window = pawn_1("Ani")
    _ = press(window, "hh\r".repeat(5))
    set_disk_fault(:full)
    solved = press(window, "hh\r")
    expect solved.contains("The sheet is restored") and solved.contains(not_saving)
    expect press(window, "q").contains(asks_to_quit)
    expect press(window, "n") == solved
    expect press(window, "n2\r").contains("Pawn puzzle 2")
    expect press(window, "q").contains(asks_to_quit)
    set_disk_fault(:ok)
    leave(window, "y")
    expect report() == ["Ani: Pawn 1, solved, 6 hints"]
  })
}

test "q asks about any unsaved work on any screen, and Ctrl-C doesn't" with scenarios {
  on_machine(() => {
    window = pawn_1("Ani")
    set_disk_fault(:full)
    expect press(window, each("h", "wu") + each("", "n", "?") + "q").contains(asks_to_quit)
    window.type_text(each("", "n") + ctrl_c)
    expect window.wait_for_exit(1s) == 130
  })
}

test "q doesn't ask on a full disk if all the work was saved" with scenarios {
  on_machine(() => {
    window = pawn_1("Ani")
    _ = press(window, "wh")
    set_disk_fault(:full, optional: true)  // There's nothing left to write.
    leave(window, "hq")
  })
}

// The squares of Davit's three games.
fn first_row(drawn: Str) -> List<Text>? {
  if not drawn.lines().any(row => row.starts_with(" Davit  │")) { return none }
  games_of(0, 4).map(own => square(drawn, own))
}

// Replays a window's output, and returns the last row that it showed with no notice.
fn last_promised(window: HostProcess) -> List<Text>? {
  var pane = tui.Pane.new(80, 24, 0), promised: List<Text>? = none
  for frame in window.terminal_output().split_text("\x1b[?2026l") {
    _ = pane.push(concat([frame, "\x1b[?2026l"]))
    drawn = pane.frame(0).text()
    if not drawn.contains(not_saving) { promised = first_row(drawn) else promised }
  }

  promised
}

test "whatever fails, two pupils each come back to all that they were shown" with scenarios {
  set_time_limit(120s)
  on_machine(() => {
    pupils: List<(Text, Text, Text)> = [("Ani", "w", " 1 "), ("Hayk", "l", " 0 ")]
    windows = simulate(() => {
      opened = pupils.map(((pupil, _, _)) => pawn_1(pupil))
      for step in ["", right_key] {
        for index, window in opened { window.type_text(step + pupils[index].1) }
        scenarios.wait(1s)
      }

      opened
    })

    scenarios.power_loss()
    for index, (pupil, _, cell) in pupils {
      drawn = screen(pawn_1(pupil))
      expect not drawn.contains(not_read)
      returned = first_row(drawn) else panic("the puzzle didn't open")

      // A square may be saved and not yet shown. A key may be dropped, if its event panics.
      for at, promised in last_promised(windows[index]) else [] {
        expect returned[at] == promised or (promised == "░░░" and at < 2 and returned[at] == cell)
      }
    }
  })
}
