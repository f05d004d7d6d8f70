// What a pupil in a class finds when she comes back.
import server/scenarios { read_file_bytes, write_file }
import ../key_codes { down_key, right_key, up_key }
import ./class_folder { anis_path, fresh_row, join_class, pawn_1, report }
import ./machine { files, kill, leave, on_machine, open_window, press, screen }

test "a sheet and its undo outlast a kill" with scenarios {
  on_machine(() => {
    first = pawn_1("Ani")
    expect press(first, "w{right_key}pwd").contains("wd·")
    kill(first)
    expect report() == ["Ani: Pawn 1, 4 games to go, no hints"]

    second = pawn_1(" ANI ")
    expect screen(second).contains("Ani  Pawn puzzle 1") and screen(second).contains("p pencil")
    expect screen(second).contains("Davit  │ × [ 1 ]wd·│")
    expect press(second, "u").contains("Davit  │ × │ 1 [w··]")
    expect press(second, "uu").contains(fresh_row)
    leave(second, "q")
    expect report() == ["Ani: Pawn 1, 5 games to go, no hints"]
  })
}

const first_file = """
  \{"pupil":"Ani","puzzle":\{"level":"pawn","number":1},"order":1,"progress":\{"moves":[[[\{"player":0,"opponent":1},\{"ink":"win"}]]],"conclusions":[]}}
  ad232438

  """

test "a file of work is a line of JSON and its checksum" with scenarios {
  on_machine(() => {
    leave(pawn_1("Ani"), "wq")
    expect read_file_bytes(anis_path) == first_file.bytes
  })
}

test "those bytes are her work in any class folder" with scenarios {
  on_machine(() => {
    write_file(anis_path, first_file)
    expect report() == ["Ani: Pawn 1, 4 games to go, no hints"]
    window = pawn_1("Ani")
    expect screen(window).contains("Davit  │ × [ 1 ]░░░│░░░│")
    expect press(window, "u").contains(fresh_row)
  })
}

test "keys that change nothing aren't work" with scenarios {
  on_machine(() => {
    leave(pawn_1("Ani"), "xu\rp{down_key}wq")
    expect report() == ["No work yet."]
  })
}

test "with no class, quitting asks and nothing is written" with scenarios {
  on_machine(() => {
    window = open_window("--grade pawn --number 1")
    expect press(window, "wq").contains("Quit, and lose your work")
    leave(window, "y")
    expect files().is_empty()
  })
}

test "the menu opens a puzzle as it was left, and doesn't ask" with scenarios {
  on_machine(() => {
    window = join_class("--pupil Ani")
    expect screen(window).contains("Sheet · Ani")
    before = press(window, "1\rw")
    expect press(window, "{right_key}pn2\r").contains("Pawn puzzle 2")
    expect press(window, "ln1\r") == before
    leave(window, "q")
  })
}

test "the menu offers to carry on with a puzzle that was worked on" with scenarios {
  on_machine(() => {
    first = join_class("")
    expect not press(first, "qnarik 2\r").contains("carry on")
    expect press(first, "{down_key.repeat(3)}11\rh").contains("Rook puzzle 11")
    expect press(first, "n{up_key.repeat(3)}2\r").contains("Pawn puzzle 2")
    leave(first, "{right_key}q")

    second = join_class("")
    expect press(second, "Qnarik  2\r").contains("c carry on with Rook 11")
    expect press(second, "c").contains("qnarik 2  Rook puzzle 11")
    expect report() == ["qnarik 2: Rook 11, 8 games to go, 1 hint"]
  })
}

test "it offers the last one that was never solved" with scenarios {
  on_machine(() => {
    (keys, offered) = each(
      ("", 3),
      ("n2\rh", 2),  // A hint that has counted is work all the same.
      ("n2\r", 3),
      ("n1\ru", 1),
      ("n1\r{"hh\r".repeat(12)}uw", 3),
    )
    window = pawn_1("Ani")
    expect press(window, "wn2\rhn3\rw{keys}n").contains("c carry on with Pawn {offered}")
    leave(window, "q")
    expect screen(join_class("--pupil Ani")).contains("c carry on with Pawn {offered}")
  })
}
