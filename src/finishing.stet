// Proves that following the hints finishes a puzzle. A hint may overwrite a mistake with wider
// pencil marks, so it isn't the sheet that's sure to improve, but what the pupil can know from it.
import ./counting { Finding }
import ./grid { Grid }
import ./hint { Hint, entry_for, is_knowable }
import ./outcome { Outcome }
import ./premise
import ./puzzle { Puzzle, is_answer }
import ./reasoning { can_rule_out, is_spent, is_stuck }
import ./sheet { Sheet }
import ./tournament { Game, Tournament, all_games }

// Whether `after` is `before` with the findings written in.
pub spec fn is_written_in(findings: [Finding], before: Sheet, after: Sheet) -> Bool {
  after.legible == before.legible and every game: Game {
    if any finding in findings { finding.game.is_same_as(game) } {
      any finding in findings {
        finding.game.is_same_as(game) and after.at(finding.game) == entry_for(finding)
      }
    } else {
      after.at(game) == before.at(game)
    }
  }
}

// It doesn't matter in which order the findings are written, or from which side.
pub proof fn either_side_writes_the_same(
  findings: [Finding],
  side: Game,
  turned: [Finding],
  before: Sheet,
  after: Sheet,
) {
  require every finding in findings { turned.has(finding.from_side_of(side)) }
  require every written in turned {
    any finding in findings { written == finding.from_side_of(side) }
  }

  require is_written_in(turned, before, after)
  claim is_written_in(findings, before, after)
}

// A game is done once it's known and in ink. Until then, it counts for each outcome that's left.
spec fn work_on(game: Game, basis: Grid, paper: Sheet) -> Int {
  claim 0 <= result <= 3

  if basis.is_settled(game) and paper.at(game) is :ink(_) { 0 } else { basis.at(game).count() }
}

spec fn work_left(games: [Game], basis: Grid, paper: Sheet) -> Int {
  claim 0 <= result <= 3 * games.size

  games.sum(game => work_on(game, basis, paper))
}

// Each hint that's written in leaves less work than the one before, whichever games were asked
// about. So the hints come to an end, and `hint.next` claims that the sheet then shows the answer.
pub proof fn hints_run_down(
  problem: Puzzle,
  before: Sheet,
  asked: Game?,
  after: Sheet,
  asked_next: Game?,
) {
  require before.legible == problem.legible, after.legible == problem.legible
  claim if hint.next(problem, before, asked) returns some(found) {
    if hint.next(problem, after, asked_next) returns some(following) {
      games = all_games(problem.legible.size)
      if is_written_in(found.findings, before, after) {
        work_left(games, following.basis, after) < work_left(games, found.basis, before)
      }
    }
  }

  if hint.next(problem, before, asked) returns some(found) {
    if hint.next(problem, after, asked_next) returns some(following) {
      prove every played: Tournament {
        if is_answer(played, problem.legible, problem.clues)
            and is_written_in(found.findings, before, after) {
          work_left(all_games(problem.legible.size), following.basis, after)
            < work_left(all_games(problem.legible.size), found.basis, before)
        }
      } by {
        leaves_less_work(problem, played, found, before, following.basis, after)
      }
    }
  }
}

proof fn leaves_less_work(
  problem: Puzzle,
  played: Tournament,
  found: Hint,
  before: Sheet,
  basis: Grid,
  after: Sheet,
) {
  require is_answer(played, problem.legible, problem.clues),
    counting.all_true(found.findings, played)
  require is_knowable(found.basis, problem, before), found.adds_to(problem, before)
  require is_written_in(found.findings, before, after), is_knowable(basis, problem, after)
  claim work_left(all_games(problem.legible.size), basis, after)
    < work_left(all_games(problem.legible.size), found.basis, before)

  premises = premise.from_clues(problem.clues)

  // Nothing that was known is lost.
  prove every game: Game { found.basis.at(game).has_all(after.at(game).possible()) }
  prove is_stuck(basis, premises, problem.hardest, found.basis)
  prove basis.refines(found.basis)
  prove every game: Game {
    work_on(game, basis, after) <= work_on(game, found.basis, before)
  }

  // And whatever was written in is known from now on.
  prove every finding in found.findings {
    if after.at(finding.game) == entry_for(finding) {
      work_on(finding.game, basis, after) < work_on(finding.game, found.basis, before)
    }
  } by {
    if found.argument is :step(technique, _) {
      prove every ending: Outcome {
        if not finding.left.has(ending)
            and can_rule_out(found.basis, premises, technique, finding.game, ending) {
          not basis.at(finding.game).has(ending)
        }
      } by {
        reasoning.still_rules_out(found.basis, basis, premises, technique, finding.game, ending)
      }
    }
  }

  prove found.findings[0].game.is_same_as(found.findings[0].game)
  prove any game in all_games(problem.legible.size) {
    work_on(game, basis, after) < work_on(game, found.basis, before)
  }
}
