// What the teacher is told of each pupil's work.
import cores
import ./grade { Grade }
import ./name { Name }
import ./round { PuzzleNumber, Round }
import ./wording
import ./work { Found, Slot }
import ./workbook

pub data Filter { pupil: Name? = none, level: Grade? = none, number: PuzzleNumber? = none }

pub fn Filter.allows(self, slot: Slot) -> Bool {
  (@pupil?.key() else slot.key) == slot.key
    and (@level else slot.puzzle.level) == slot.puzzle.level
    and (@number else slot.puzzle.number) == slot.puzzle.number
}

pub data Report { lines: List<Text>, damaged: List<Slot> }

type Standing = solved | full_but_wrong | to_go(games: Int)

// Also returns the count of hints.
fn standing(current: Round) -> (Standing, Size) {
  claim (result.0 is :solved) == (current.first_solving is not none)

  if current.first_solving is some(first) { return (:solved, first.hints) }
  games = current.games_left()
  (if games == 0 { :full_but_wrong } else { :to_go(games) }, current.hints_used())
}

fn summary(current: Round) -> Text {
  (reached, hints) = standing(current)
  words: Text = match reached {
    :solved => "solved"
    :full_but_wrong => "full but wrong"
    :to_go(games) => "{games.with_noun("game", "games")} to go"
  }

  "{words}, {wording.hint_count(hints)}"
}

pub fn Report.of(found: Found) -> Report {
  // Inventing a puzzle takes nearly all of the time, so each is invented once, and on every core.
  puzzles = Set.of(found.kept.map(kept => kept.puzzle)).keys()
  invented = cores.map(puzzles, puzzle => (puzzle, Round.new(puzzle.level, puzzle.number)))
  fresh_rounds = Map.of_pairs(invented)

  var report = Report { lines: [], damaged: found.damaged }
  in_order =
    found.kept.sorted_by(kept => (kept.pupil.key(), Int(kept.puzzle.level), kept.puzzle.number))
  for own in in_order.chunks_by(kept => kept.pupil.key()) {
    pupil = workbook.first_spelling(own) else panic("a chunk isn't empty")
    for kept in own {
      fresh = fresh_rounds.get(kept.puzzle) else panic("it was invented")
      if fresh.resumed(kept.progress) is some(current) {
        report.lines.push("{pupil}: {kept.puzzle.title()}, {summary(current)}")
      } else {
        report.damaged.push(kept.slot())
      }
    }
  }

  report
}

pub fn Report.text(self) -> Text {
  if @lines.is_empty() { "No work yet." } else { @lines.join("\n") }
}
