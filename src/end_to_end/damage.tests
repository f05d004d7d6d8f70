// Files that are damaged, or that can't be read.
import server/scenarios { CommandResult, main_host, read_file_bytes, run_command, write_file }
import ../key_codes { right_key }
import ../outcome { Outcome }
import ../progress { KeptSolving }
import ./class_folder {
  anis_path, break_a_rule, forged, fresh_row, join_class, not_read, not_saving, pawn_1, report,
  set_anis_mode, set_aside, solved_file, solved_line,
}
import ./machine { leave, on_machine, press, screen }

// Puts nonsense in Ani's file, or nothing, or has it say that Mariam beat Narek.
fn damage_anis_work() -> List<u8> {
  contents = match each(0..3) {
    0 => copy "nonsense".bytes
    1 => List<u8>()
    else => forged(break_a_rule)
  }

  write_file(anis_path, contents)
  contents
}

test "damaged work is never shown and never destroyed" with scenarios {
  on_machine(() => {
    leave(pawn_1("Ani"), "wq")
    write_file("{anis_path}.damaged-1", "older nonsense")
    damage = damage_anis_work()
    hayk = pawn_1("Hayk")
    expect not screen(hayk).contains(not_read)
    leave(hayk, "wq")
    expect run_command("--class class --report") == CommandResult {
      exit_code: 1,
      stdout: "Hayk: Pawn 1, 4 games to go, no hints\n",
      stderr: "smudged: {anis_path} is damaged, or can't be read\n",
    }

    expect report("--pupil Hayk").size == 1

    first = pawn_1("Ani")
    expect screen(first).contains(fresh_row) and screen(first).contains(not_read)
    expect not press(first, "l").contains(not_read)
    leave(first, "q")

    drawn = screen(pawn_1("Ani"))
    expect drawn.contains("Davit  │ × [ 0 ]") and not drawn.contains(not_read)
    expect read_file_bytes("{anis_path}.damaged-1") == "older nonsense".bytes
    expect read_file_bytes("{anis_path}.damaged-2") == damage
    expect report().size == 2
  })
}

test "damage is told on arriving and on opening its puzzle, and spares the others" with scenarios {
  on_machine(() => {
    leave(pawn_1("Ani"), "wn2\rwq")
    write_file(anis_path, "nonsense")
    window = join_class("--pupil Ani")
    expect screen(window).contains(not_read) and press(window, "2\r").contains("4 games to go")
    expect not press(window, "l").contains(not_read)
    expect press(window, "n1\r").contains(not_read)
  })
}

test "a file that's damaged during play isn't destroyed either" with scenarios {
  on_machine(() => {
    window = pawn_1("Ani")
    _ = press(window, "w")
    write_file(anis_path, "nonsense")
    leave(window, "{right_key}lq")
    expect screen(pawn_1("Ani")).contains("Davit  │ × [ 1 ] 0 │")
    expect read_file_bytes("{anis_path}.damaged-1") == "nonsense".bytes
  })
}

test "nor is a whole file that couldn't be read when the pupil arrived" with scenarios {
  on_machine(() => {
    leave(pawn_1("Ani"), "wq")
    whole = read_file_bytes(anis_path)
    main_host().edit_disk(disk => disk.denied = [anis_path])
    window = pawn_1("Ani")
    expect screen(window).contains(not_read)
    main_host().edit_disk(disk => disk.denied = [])
    leave(window, "lq")
    expect set_aside() == [("replaced-1", whole else [])]
  })
}

test "a file is set aside unread only if it couldn't be read on opening either" with scenarios {
  on_machine(() => {
    (solved, was_unreadable) = (solved_file(), each(true, false))
    write_file(anis_path, if was_unreadable { solved[..] } else { solved[1..] })
    if was_unreadable { set_anis_mode(0) }
    window = pawn_1("Ani")
    expect screen(window).contains(not_read)
    if not was_unreadable {
      write_file(anis_path, solved)
      set_anis_mode(0)
      expect press(window, "l").contains(not_saving)
      set_anis_mode(0o644)
    }

    leave(window, "wq")
    expect set_aside() == [(if was_unreadable { "damaged-1" } else { "replaced-1" }, solved)]
  })
}

test "a solving that isn't the answer is damage" with scenarios {
  on_machine(() => {
    leave(pawn_1("Ani"), "wq")
    false_solving = KeptSolving { results: List.filled(6, Outcome.loss), hints: 0 }
    write_file(anis_path, forged(kept => kept.progress.solving = false_solving))
    printed = run_command("--class class --report")
    expect printed.exit_code == 1 and printed.stdout == "No work yet.\n"
  })
}

test "a puzzle whose file has gone or been damaged opens as this window left it" with scenarios {
  on_machine(() => {
    window = pawn_1("Ani")
    before = press(window, "w")
    if each(true, false) { scenarios.remove_file(anis_path) } else { _ = damage_anis_work() }
    expect press(window, "n1\r") == before
  })
}

test "a damaged file that's put back whole is no longer called damaged" with scenarios {
  on_machine(() => {
    solved = solved_file()
    write_file(anis_path, solved[..solved.size / 2])
    window = pawn_1("Ani")
    expect screen(window).contains(fresh_row)
    write_file(anis_path, solved)
    _ = press(window, "w")
    expect report() == [solved_line] and set_aside() == [("replaced-1", solved)]
  })
}

test "the notice of damage goes when the mended puzzle is opened" with scenarios {
  on_machine(() => {
    write_file(anis_path, "nonsense")
    window = join_class("--pupil Ani")
    expect screen(window).contains(not_read)
    write_file(anis_path, solved_file())
    drawn = press(window, "1\r")
    expect drawn.contains("The sheet is restored") and not drawn.contains(not_read)
  })
}
