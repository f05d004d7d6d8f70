// Random lessons, in which files of every kind arrive while the disk comes and goes.
import random
import server/scenarios { HostProcess, read_file_bytes, run_command, set_disk_fault, write_file }
import ../key_codes { right_key }
import ../samples { game, outcomes }
import ../screen_parts { square }
import ../tournament { all_games }
import ./class_folder {
  anis_path, anis_work, break_a_rule, forged, from_elsewhere, not_saving, pawn_1, set_aside,
  solved_file,
}
import ./machine { files, on_machine, press, screen }

test "whatever arrives, and whenever, saving loses no file, solving or hint" with scenarios {
  set_time_limit(120s)
  on_machine(() => {
    var rng = random.new(each(0..12)), ledger = Ledger {}
    others = [solved_file(), from_elsewhere("hh\rh"), from_elsewhere("dh")]
    choices: List<Str> = ["w", "l", "u", "h", right_key, open_pawn_1, open_pawn_1, "n2\r"]
    window = pawn_1("Ani")
    _ = press(window, "w")
    for turn in 0..30 {
      if rng.below(3) == 0 {
        ledger.unseen = put_in_folder(others[rng.below(3)], turn, edit rng)
      }

      set_disk_fault(if rng.below(4) == 0 { :full } else { :ok }, optional: true)
      was_solved = is_reported_solved()
      hints = if ledger.has_good_file() { anis_work().progress.conclusions } else { [] }

      ledger.follow(window, choices[rng.below(choices.size)])

      // Each file that a save displaced has been set aside once, and no other has.
      kept = set_aside().map(((ending, contents)) => Arrival { word: ending.cut('-').0, contents })
      expect kept.sorted() == ledger.displaced.sorted()

      // The folder still has any solving and every hint that it had.
      if was_solved { expect is_reported_solved() }
      for given in hints { expect anis_work().progress.conclusions.has(given) }
    }
  })
}

const open_pawn_1 = "n1\r"

fn is_reported_solved() -> Bool {
  run_command("--class class --report --number 1").stdout.contains("solved")
}

// A file that was put in Ani's place, and the word that it should be set aside with.
data Arrival { word: Text, contents: List<u8> }

Arrival is Ordered

// Puts one of the files in Ani's place, perhaps damaged, and made unlike any other by `turn`.
fn put_in_folder(contents: [u8], turn: Int, edit rng: random.Rng) -> Arrival {
  write_file(anis_path, contents)
  harm = rng.below(5)
  var changed = forged(kept => {
    for index in 0..=turn {
      kept.progress.moves.push([(game(2, 3), :pencil(outcomes(["d", "wd"][index % 2])))])
    }

    if harm == 0 { break_a_rule(edit kept) }
  })

  if harm == 1 { changed.truncate(changed.size - 1) }
  write_file(anis_path, changed)
  Arrival { word: if harm < 2 { "damaged" } else { "replaced" }, contents: changed }
}

// The test's bookkeeping, which works out from the screen and the folder what has become of each
// arrival. It checks nothing itself.
data Ledger {
  unseen: Arrival? = none,        // It's in Ani's place, and her game hasn't taken it up.
  displaced: List<Arrival> = [],  // These left her place while they were unseen.
  is_unsaved: Bool = false,       // She has work on Pawn 1 that couldn't be saved.
}

fn Ledger.has_good_file(self) -> Bool { @unseen?.word != "damaged" and files().has(anis_path) }

// Types the keys, and notes what they did.
fn Ledger.follow(edit self, window: HostProcess, typed: Str) {
  // Opening the puzzle makes a good file her own, unless she has unsaved work on it.
  if typed == open_pawn_1 and @has_good_file() and not @is_unsaved { @unseen = none }

  (before, after) = (screen(window), press(window, typed))
  @is_unsaved =
    after.contains(not_saving) and (@is_unsaved or worked_on_pawn_1(typed, before, after))
  if @unseen is some(arrived) and read_file_bytes(anis_path) != arrived.contents {
    @displaced.push(arrived)
    @unseen = none
  }
}

// Whether the key opened a hint in Pawn 1, or changed its sheet.
fn worked_on_pawn_1(typed: Str, before: Str, after: Str) -> Bool {
  if not before.contains("Pawn puzzle 1") { return false }
  if typed == "h" {
    return after.contains("╭ Hint") and not before.contains("╭ Hint")
  }

  sheets = [before, after].map(drawn => all_games(4).map(own => square(drawn, own)))
  typed is "w" | "l" | "u" and sheets[0] != sheets[1]
}
