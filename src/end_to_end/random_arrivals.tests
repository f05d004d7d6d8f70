// Random lessons, in which files of every kind arrive while the disk comes and goes.
import random
import server/scenarios { read_file_bytes, run_command, set_disk_fault, write_file }
import ../key_codes { right_key }
import ../samples { game, outcomes }
import ../screen_parts { square }
import ../tournament { all_games }
import ./class_folder {
  anis_path, anis_work, break_a_rule, forged, from_elsewhere, not_saving, pawn_1, set_aside,
  solved_file,
}
import ./machine { files, on_machine, press, screen }

// Puts one of the files in Ani's place, perhaps damaged, and made unlike any other by `turn`.
// Returns the word that it should be set aside with, and its contents.
fn put_in_folder(contents: [u8], turn: Int, edit rng: random.Rng) -> (Text, List<u8>) {
  write_file(anis_path, contents)
  harm = rng.below(5)
  var changed = forged(kept => {
    for index in 0..=turn {
      kept.progress.moves.push([(game(2, 3), :pencil(outcomes(["d", "wd"][index % 2])))])
    }

    if harm == 0 { break_a_rule(edit kept) }
  })

  if harm == 1 { changed.truncate(changed.size - 1) }
  write_file(anis_path, changed)
  (if harm < 2 { "damaged" } else { "replaced" }, changed)
}

fn is_reported_solved() -> Bool {
  run_command("--class class --report --number 1").stdout.contains("solved")
}

// Whether the key opened a hint in Pawn 1, or changed its sheet.
fn worked_on_pawn_1(typed: Str, before: Str, after: Str) -> Bool {
  if not before.contains("Pawn puzzle 1") { return false }
  if typed == "h" {
    return after.contains("╭ Hint") and not before.contains("╭ Hint")
  }

  sheets = [before, after].map(drawn => all_games(4).map(own => square(drawn, own)))
  typed is "w" | "l" | "u" and sheets[0] != sheets[1]
}

test "whatever arrives, and whenever, saving loses no file, solving or hint" with scenarios {
  set_time_limit(120s)
  on_machine(() => {
    var rng = random.new(each(0..12))
    others = [solved_file(), from_elsewhere("hh\rh"), from_elsewhere("dh")]
    choices: List<Str> = ["w", "l", "u", "h", right_key, "n1\r", "n1\r", "n2\r"]
    window = pawn_1("Ani")
    _ = press(window, "w")
    var unseen: (Text, List<u8>)? = none, expected = List<(Text, List<u8>)>()
    var is_unsaved = false
    for turn in 0..30 {
      if rng.below(3) == 0 { unseen = put_in_folder(others[rng.below(3)], turn, edit rng) }
      set_disk_fault(if rng.below(4) == 0 { :full } else { :ok }, optional: true)
      was_solved = is_reported_solved()
      was_good = unseen?.0 != "damaged" and files().has(anis_path)
      hints = if was_good { anis_work().progress.conclusions } else { [] }

      typed = choices[rng.below(choices.size)]
      if typed == "n1\r" and was_good and not is_unsaved { unseen = none }
      (before, after) = (screen(window), press(window, typed))
      is_unsaved =
        after.contains(not_saving) and (is_unsaved or worked_on_pawn_1(typed, before, after))
      if unseen is some(arrived) and read_file_bytes(anis_path) != arrived.1 {
        expected.push(arrived)
        unseen = none
      }

      kept = set_aside().map(((ending, contents)) => ("{ending.cut('-').0}", contents))
      expect kept.sorted() == expected.sorted()
      if was_solved { expect is_reported_solved() }
      for given in hints { expect anis_work().progress.conclusions.has(given) }
    }
  })
}
