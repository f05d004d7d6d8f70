// How hints from h and t are counted and kept in a class.
import server/scenarios
import ../key_codes { ctrl_c, down_key, right_key }
import ./class_folder { join_class, pawn_1, report }
import ./machine { leave, on_machine, press, screen }

test "the count of hints goes on, and a hint still counts once" with scenarios {
  on_machine(() => {
    first = pawn_1("Ani")
    first.type_text("hh\rh{ctrl_c}")
    expect first.wait_for_exit(1s) == 130
    expect report() == ["Ani: Pawn 1, 5 games to go, 2 hints"]

    second = pawn_1("Ani")
    expect not screen(second).contains("Hint")
    expect press(second, "hh\r".repeat(5)).contains("The sheet is restored, with 6 hints.")
    leave(second, "uq")
    expect report() == ["Ani: Pawn 1, solved, 6 hints"]
    expect not screen(join_class("--pupil Ani")).contains("carry on")
  })
}

test "a hint that t opens is kept, and doesn't count again for h" with scenarios {
  on_machine(() => {
    first = pawn_1("Ani")
    drawn = press(first, "{right_key}{right_key}{down_key}{down_key}T")
    expect drawn.contains("Look at remark 2.")
    expect drawn.contains("What can you tell about Narek against Ruben?")
    expect report() == ["Ani: Pawn 1, 5 games to go, 1 hint"]
    expect press(first, "t\r").count("w·l") == 10
    leave(first, "uq")
    expect press(pawn_1("Ani"), "h").contains("Look at remark 2.")
    expect report() == ["Ani: Pawn 1, 5 games to go, 1 hint"]
  })
}

test "t explains an open hint about its game, and asks afresh on another" with scenarios {
  on_machine(() => {
    window = pawn_1("Ani")
    expect press(window, "hh\rh").contains("What can you tell about Ruben against Davit?")
    expect press(window, "t").contains("→ Ruben beat Davit.")
    drawn = press(window, "{down_key}t")
    expect drawn.contains("Look at remark 4.") and drawn.contains("Mariam [w·l] × │")
    expect report() == ["Ani: Pawn 1, 5 games to go, 3 hints"]
  })
}

test "asking about a game that has no hint isn't work" with scenarios {
  on_machine(() => {
    window = pawn_1("Ani")
    before = press(window, right_key + down_key)
    expect before.contains("How did Mariam do against Narek?")
    expect press(window, "t").contains("No hint for this game. Press h for another.")
    expect report() == ["No work yet."]
    expect press(window, right_key).contains("How did Mariam do against Ruben?")
  })
}
