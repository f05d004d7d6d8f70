// Types into the built program, PROGRAM, on a terminal of its own, and checks what it draws.
import settings
import ./window { Window }

fn main() {
  program = settings.program("PROGRAM") else panic("PROGRAM isn't set")
  var game = Window.open(program)
  game.press("", "Puzzle number")

  // This chooses the largest table and the largest number.
  game.press("{"\x1b[B".repeat(4)}{Int.max_value()}\r", "12 games to go")
  game.press("ո", "Switch the keyboard to English.")
  game.press("w", "11 games to go")

  game.press("t", "╭ Hint")
  game.press("\x1b", "11 games to go")

  // Each game takes two hints at most.
  game.press("hh\r".repeat(24), "Well done!")
  game.press("n7\r", "Queen puzzle 7")
  game.quit()
}
