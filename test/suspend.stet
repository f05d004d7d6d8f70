// Until the built program, PROGRAM, has taken over the terminal, and after it lets go, Ctrl-Z comes
// as a signal. That only suspends a shell's job, which the simulated machine doesn't have.
import exec { any_program }
import ./window { Window }

fn main() {
  program = Env.get("PROGRAM") else panic("PROGRAM isn't set")
  as_job = `sh -c 'echo $$ > pid; exec "$0" -g pawn -n 1' "$0"; exit $?`
  var game = Window.open(any_program("sh", ["-mc", as_job, "{program}"]))
  game.press("", "5 games to go")
  game.press("w", "4 games to go")
  game.press("\x1au", "5 games to go")

  _ = exec.output(any_program("sh", ["-c", "kill -TSTP $(cat pid)"]))
  game.press("p", "Mark what's still possible")
  game.quit()
}
