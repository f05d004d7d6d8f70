// Chooses the next deduction to show a pupil.
import ./counting { Finding, all_true }
import ./deduction { Reason, Step, Technique, deduce }
import ./grid { Grid }
import ./premise
import ./puzzle { Puzzle, is_answer }
import ./sheet { Entry, Sheet }
import ./tournament { Game, Tournament, all_games }

pub type Argument =
  | one_mark_left  // The result is proved and in pencil, and only needs ink.
  | step(Technique, Reason)

// `basis` is all that the hint takes as known, apart from the clues.
pub data Hint { basis: Grid, argument: Argument, findings: List<Finding> }

// What the pupil can know: as much of their sheet as the steps can reach from the clues, without
// passing through anything that isn't on it. A mistake never gets in, and nor does a lucky guess.
fn knowable(problem: Puzzle, paper: Sheet) -> Grid {
  deduce(
    problem.legible,
    premise.from_clues(problem.clues),
    problem.hardest,
    paper.possible(),
  ).known
}

pub fn contradicts(paper: Sheet, finding: Finding) -> Bool {
  paper.at(finding.game).possible().intersection(finding.left).is_empty()
}

// Lower is better: a step that corrects a mistake, then a short one, then one that settles games.
fn rank(step: Step, paper: Sheet) -> (Bool, Int, Int) {
  length = match step.reason {
    :stated(_) | :counted(_, _) | :half_point(_) => 1
    :compared(bound) => bound.links().size
    :pooled(pool) => pool.members.sum(bound => bound.links().size)
  }

  corrects = step.findings.any(finding => contradicts(paper, finding))
  (not corrects, length, -step.findings.count(finding => finding.left.single() is not none))
}

// Returns a step of the easiest kind that's available, or none once the answer is all in ink.
pub fn next(problem: Puzzle, paper: Sheet) -> Hint? {
  require paper.legible == problem.legible

  // It rests only on what's on the sheet.
  claim if result is some(found) {
    every game: Game { found.basis.at(game).has_all(paper.at(game).possible()) }
  }

  // It's one deduction step from there, or else repeats what's there.
  claim if result is some(found) {
    match found.argument {
      :step(technique, reason) => deduction.steps(
        found.basis,
        premise.from_clues(problem.clues),
        technique,
      ).has(Step { reason, findings: found.findings })
      :one_mark_left => found.findings.all(finding => finding.left == found.basis.at(finding.game))
    }
  }

  // What it rests on is true, whatever mistakes the sheet has, and so is what it tells the pupil.
  claim every played: Tournament {
    if is_answer(played, problem.legible, problem.clues) and result is some(found) {
      found.basis.allows(played) and all_true(found.findings, played)
    }
  }

  basis = knowable(problem, paper)
  for game in all_games(basis.size) {
    if basis.is_settled(game) and paper.at(game) is :pencil(_) {
      return Hint {
        basis,
        argument: :one_mark_left,
        findings: [Finding { game, left: basis.at(game) }],
      }
    }
  }

  premises = premise.from_clues(problem.clues)
  for technique in problem.hardest.and_easier() {
    available = deduction.steps(basis, premises, technique)
    if available.min_by(step => rank(step, paper)) is some(best) {
      return Hint { basis, argument: :step(technique, best.reason), findings: best.findings }
    }
  }

  none
}

// What to write on the sheet for a finding.
pub fn entry_for(finding: Finding) -> Entry {
  if finding.left.single() is some(ending) { :ink(ending) } else { :pencil(finding.left) }
}
