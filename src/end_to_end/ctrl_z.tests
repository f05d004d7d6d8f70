// No key suspends the game.
import server/scenarios { HostProcess }
import ../key_codes { ctrl_z, down_key, escape_key }
import ./class_folder { fresh_row, pawn_1 }
import ./machine { on_machine, open_window, press, screen }

const leaves_screen = "\x1b[?1049l"

test "Ctrl-Z leaves the game running, and its screen as it was" with scenarios {
  on_machine(() => {
    window = pawn_1("Ani")
    before = press(window, "w")
    expect press(window, ctrl_z) == before
    expect not window.terminal_output().contains(leaves_screen)
    expect press(window, "u").contains(fresh_row)
  })
}

// A window on each of the game's screens in turn, in a class and alone.
fn on_each_screen() -> HostProcess {
  (options, keys) = each(
    ("--class class", "An"),
    ("--class class", "Ani\r"),
    ("--class class", "Ani\r1\rwhh"),
    ("", "1"),
    ("", "?"),
    ("", "1\rh"),
    ("", "1\r{down_key}t"),
    ("", "1\rո"),
    ("", "1\rwq"),
    ("", "1\rwn\r"),
  )
  window = open_window(options)
  _ = press(window, keys)
  (columns, rows) = each((80, 24), (40, 10), (1, 1))
  window.resize(columns, rows)
  scenarios.wait(1s)
  window
}

test "on any screen, Ctrl-Z does nothing, and no control key suspends the game" with scenarios {
  on_machine(() => {
    window = on_each_screen()
    before = screen(window)

    // Some terminals send the key's code, and a number for the keys that are held with it.
    spellings = List.filled_by(4, held => "\x1b[122;{5 + held}u") + [ctrl_z, "{escape_key}{ctrl_z}"]
    for typed in spellings { expect press(window, typed) == before }

    for code in 0..32 {
      if code is 3 | 27 { continue }  // Ctrl-C quits, and Esc may.
      window.type_bytes([u8(code), 27, u8(code)])
    }

    expect window.wait_for_exit(1s) is none
    expect not window.terminal_output().contains(leaves_screen)
  })
}
