// Work that's put in the folder during a lesson.
import sim
import server/scenarios { HostProcess, read_file_bytes, set_disk_fault, write_file }
import ../key_codes { down_key, escape_key, right_key }
import ./class_folder {
  anis_path, from_elsewhere, join_class, not_saving, pawn_1, report, set_aside, solved_file,
  solved_line,
}
import ./machine { files, kill, leave, on_machine, press, screen }

test "a puzzle opens with work that was put in the folder during the lesson" with scenarios {
  on_machine(() => {
    window = join_class("--pupil Ani")
    opening = each("1\r", "c")
    if opening == "c" { _ = press(window, "1\rwn") }
    write_file(anis_path, solved_file())
    expect press(window, opening).contains("The sheet is restored, with 6 hints.")
    expect press(window, "u").contains("1 game to go")
    expect report() == [solved_line] and set_aside().is_empty()
  })
}

test "work that arrives during play is kept whole, and her own sheet stays" with scenarios {
  on_machine(() => {
    (solved, first) = (solved_file(), pawn_1("Ani"))
    _ = press(first, "w")
    write_file(anis_path, solved)
    expect press(first, "{right_key}l").contains("Davit  │ × │ 1 [ 0 ]░░░│")
    expect report() == [solved_line] and set_aside() == [("replaced-1", solved)]

    var window = first
    if each(false, true) {
      kill(first)
      window = pawn_1("Ani")
      expect screen(window).contains("Davit  │ × [ 1 ] 0 │░░░│")
    }

    _ = press(window, "d")
    expect report() == [solved_line] and set_aside() == [("replaced-1", solved)]
    write_file(anis_path, solved)
    _ = press(window, "x")
    expect set_aside() == [("replaced-1", solved), ("replaced-2", solved)]
  })
}

test "the hints of work that's replaced still count, each once" with scenarios {
  on_machine(() => {
    window = pawn_1("Ani")
    _ = press(window, "h{escape_key}")
    write_file(anis_path, from_elsewhere("hh\rh"))
    _ = press(window, "w")
    expect report() == ["Ani: Pawn 1, 4 games to go, 2 hints"]
  })
}

test "unsaved work stays when its puzzle is opened again, or is left" with scenarios {
  on_machine(() => {
    (solved, window) = (solved_file(), pawn_1("Ani"))
    set_disk_fault(:full)
    _ = press(window, "wn")
    write_file(anis_path, solved)
    expect press(window, "1\r").contains("Davit  │ × [ 1 ]░░░│░░░│")
    set_disk_fault(:ok)
    _ = press(window, "n2\rw")
    expect report() == [solved_line, "Ani: Pawn 2, 4 games to go, no hints"]
    expect press(window, "n1\r").contains("Davit  │ × [ 1 ]░░░│░░░│")
    expect set_aside() == [("replaced-1", solved)]
  })
}

test "her own solving stands, while the screen counts the hints of both" with scenarios {
  on_machine(() => {
    window = pawn_1("Ani")
    _ = press(window, "l{right_key}w{right_key}l{down_key}l{down_key}")
    write_file(anis_path, solved_file())
    expect press(window, "w").contains("The sheet is restored, with 6 hints.")
    expect report() == ["Ani: Pawn 1, solved, no hints"]
  })
}

test "a file that's removed is made again, and quitting leaves one that has arrived"
    with scenarios {
  on_machine(() => {
    (solved, window) = (solved_file(), pawn_1("Ani"))
    _ = press(window, "w")
    scenarios.remove_file(anis_path)
    _ = press(window, "{right_key}l")
    expect report() == ["Ani: Pawn 1, 3 games to go, no hints"] and set_aside().is_empty()
    write_file(anis_path, solved)
    leave(window, "q")
    expect report() == [solved_line] and set_aside().is_empty()
    expect read_file_bytes(anis_path) == solved
  })
}

const most_operations = 80

// Has Ani make a change, and runs `interrupt` before one of its file operations, if it has so many.
fn change_interrupted(window: HostProcess, operation: Int, interrupt: concurrent fn()) -> Bool {
  (_, ran) = sim.pause_at_file_operation(
    operation,
    1m,
    () => press(window, "l"),
    _ => {
      interrupt()
      true
    },
  )

  expect operation < most_operations or ran is none
  ran is not none
}

test "a solving stays in the report wherever the save that replaces it stops" with scenarios {
  set_time_limit(120s)
  on_machine(() => {
    (solved, window) = (solved_file(), pawn_1("Ani"))
    write_file(anis_path, solved)
    is_killed = each(true, false)
    _ = change_interrupted(window, each(1..=most_operations), () => {
      if is_killed { window.signal(:kill) } else { set_disk_fault(:error, optional: true) }
    })

    set_disk_fault(:ok)
    expect report() == [solved_line]
    if is_killed { return }
    expect not press(window, "d").contains(not_saving) and report() == [solved_line]

    // A copy that couldn't be synced is made again, since a power cut might take it.
    copies: List<(Text, List<u8>)> = [("replaced-1", solved), ("replaced-2", solved)]
    expect set_aside() == copies[..1] or set_aside() == copies
  })
}

test "work that arrives in the middle of a save is kept, up to its last look" with scenarios {
  set_time_limit(120s)
  on_machine(() => {
    solved = solved_file()
    var lost_at = List<Int>()
    for operation in 1..=most_operations {
      window = pawn_1("Ani")
      _ = press(window, "w")
      if not change_interrupted(window, operation, () => write_file(anis_path, solved)) { break }
      leave(window, "dq")
      if set_aside() != [("replaced-1", solved)] or report() != [solved_line] {
        lost_at.push(operation)
      }

      for path in files() { scenarios.remove_file(path) }
    }

    // The system can't look at a file and replace it in one step, and the library takes five.
    expect lost_at.size <= 5
  })
}
