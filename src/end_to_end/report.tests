// The teacher's report.
import server/scenarios { main_host, run_command }
import ../key_codes { down_key, right_key }
import ./class_folder { join_class, pawn_1, report }
import ./machine { is_folder, leave, on_machine, press }

test "the report is in order, can be narrowed, and changes nothing" with scenarios {
  on_machine(() => {
    leave(pawn_1("Hayk"), "l{right_key}w{right_key}l{down_key}l{down_key}lq")
    for puzzle in ["-g knight -n 2", "-g pawn -n 10", "-g pawn -n 2"] {
      leave(join_class("--pupil davit {puzzle}"), "wq")
    }

    before = main_host().edit_disk(disk => disk.changes_tried)
    lines: List<Text> = [
      "davit: Pawn 2, 4 games to go, no hints",
      "davit: Pawn 10, 4 games to go, no hints",
      "davit: Knight 2, 7 games to go, no hints",
      "Hayk: Pawn 1, full but wrong, no hints",
    ]

    expect report() == lines
    expect report("--number 2") == [lines[0], lines[2]]
    expect report("--pupil hayk") == [lines[3]]
    expect report("--pupil Davit --grade pawn --number 2") == [lines[0]]
    expect report("--grade queen") == ["No work yet."]
    expect main_host().edit_disk(disk => disk.changes_tried) == before
  })
}

test "the report keeps the hints of the first solving" with scenarios {
  on_machine(() => {
    leave(pawn_1("Ani"), "l{right_key}w{right_key}l{down_key}l{down_key}q")
    expect report() == ["Ani: Pawn 1, 1 game to go, no hints"]
    leave(pawn_1("Ani"), "{right_key}{right_key}{down_key}{down_key}wq")
    expect press(pawn_1("Ani"), "uuuuu" + "hh\r".repeat(6)).contains("restored, with 6 hints.")
    expect report() == ["Ani: Pawn 1, solved, no hints"]
  })
}

test "a report needs a folder that's there" with scenarios {
  on_machine(() => {
    expect run_command("--report").exit_code == 2
    refused = run_command("--class class --report")
    expect refused.exit_code == 1 and refused.stdout == "" and refused.stderr.contains("no such")
    expect not is_folder("class")
  })
}

test "the example in README.md prints what it shows" with scenarios {
  on_machine(() => {
    leave(pawn_1("Ani"), "hh\r".repeat(6) + "q")
    leave(join_class("--pupil Hayk --grade rook --number 11"), "hq")
    expect report() == ["Ani: Pawn 1, solved, 6 hints", "Hayk: Rook 11, 8 games to go, 1 hint"]
  })
}
