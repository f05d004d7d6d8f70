// Chooses the next deduction to show a pupil.
import ./counting { Finding, all_true }
import ./deduction { Reason, Step, Technique, deduce }
import ./grid { Grid }
import ./outcome { Outcome }
import ./premise { Premise }
import ./puzzle { Puzzle, is_answer }
import ./reasoning { can_rule_out, is_stuck, leads_to }
import ./sheet { Entry, Sheet }
import ./tournament { Game, Tournament, all_games }

pub type Argument =
  | one_mark_left  // The result is proved and in pencil, and only needs ink.
  | step(Technique, Reason)

// `basis` is all that the hint takes as known, apart from the clues.
pub data Hint { basis: Grid, argument: Argument, findings: List<Finding> }

// What the hint finds, in a form that doesn't depend on the order of its games, or on which side
// tells each.
pub fn Hint.conclusion(self) -> Grid {
  var found = Grid.blank(@basis.size)
  for finding in @findings { found.set(finding.game, finding.left) }
  found
}

// Whether the findings tell of this game, from either player's side.
pub fn tell_of(findings: [Finding], game: Game) -> Bool {
  findings.any(finding => finding.game == game or finding.game == game.reversed())
}

// Whether the basis is implied by the sheet, is true, and is reached from the clues by steps. It
// also has to be all of the sheet that can be reached that way.
pub spec fn is_knowable(basis: Grid, problem: Puzzle, paper: Sheet) -> Bool {
  premises = premise.from_clues(problem.clues)
  problem.legible.includes(basis)
    and basis.includes(paper.possible())
    and every played: Tournament {
      if is_answer(played, problem.legible, problem.clues) {
        basis.allows(played)
          and leads_to(problem.legible, basis, premises, problem.hardest, played)
          and is_stuck(basis, premises, problem.hardest, paper.possible())
      }
    }
}

// Whether each finding inks a pencil mark, or rules out an outcome that the sheet still allows.
pub spec fn Hint.adds_to(self, problem: Puzzle, paper: Sheet) -> Bool {
  not @findings.is_empty() and every finding in @findings {
    game = finding.game
    game.is_among(problem.legible.size)
      and not problem.legible.is_settled(game)
      and not finding.left.is_empty()
      and match @argument {
        :one_mark_left => paper.at(game) is :pencil(_)
          and @basis.is_settled(game)
          and finding.left == @basis.at(game)
        :step(technique, _) => Int(technique) <= Int(problem.hardest)
          and finding.narrows(@basis)
          and any ending: Outcome {
            paper.at(game).possible().has(ending)
              and not finding.left.has(ending)
              and can_rule_out(@basis, premise.from_clues(problem.clues), technique, game, ending)
          }
      }
  }
}

// Whether the hint rules out an outcome that this square still allows, or inks its one pencil mark.
pub spec fn Hint.is_news_of(self, game: Game, paper: Sheet) -> Bool {
  any finding in @findings {
    before = paper.at(finding.game)
    finding.game.is_same_as(game)
      and (not finding.left.has_all(before.possible())
        or (before == :pencil(finding.left) and finding.left.single() is not none))
  }
}

spec fn is_wanted(game: Game, asked: Game?) -> Bool {
  if asked is some(own) { game.is_same_as(own) } else { true }
}

// Whether this kind of reasoning can rule out nothing more of the game that was asked about, or of
// any game if none was.
spec fn is_spent_on(asked: Game?, known: Grid, premises: [Premise], technique: Technique) -> Bool {
  every game: Game {
    every ending: Outcome {
      not (is_wanted(game, asked)
        and known.is_open_to(game, ending)
        and can_rule_out(known, premises, technique, game, ending))
    }
  }
}

// What the pupil can know: as much of their sheet as the steps can reach from the clues, without
// passing through anything that isn't on it. Of a guess or a mistake, only what the steps bear out
// gets in.
fn knowable(problem: Puzzle, paper: Sheet) -> Grid {
  proved require paper.legible == problem.legible
  claim result.size == problem.legible.size and is_knowable(result, problem, paper)

  premises = premise.from_clues(problem.clues)
  known = deduce(problem.legible, premises, problem.hardest, paper.possible()).known
  prove every technique: Technique {
    every game: Game {
      every ending: Outcome {
        if can_rule_out(known, premises, technique, game, ending) { game.is_among(known.size) }
      }
    }
  } by {
    reasoning.stays_among(known, premises, technique, game, ending)
  }

  known
}

pub fn contradicts(paper: Sheet, finding: Finding) -> Bool {
  paper.at(finding.game).possible().intersection(finding.left).is_empty()
}

// Whether the finding agrees with the pupil's pencil marks in part, and allows more than they do.
pub fn widens_marks(paper: Sheet, finding: Finding) -> Bool {
  paper.at(finding.game) is :pencil(marks)
    and not marks.has_all(finding.left)
    and not contradicts(paper, finding)
}

// Lower is better: a step that corrects a mistake, then a short one, then one that settles games.
fn rank(step: Step, paper: Sheet) -> (Bool, Int, Int) {
  length = match step.reason {
    :stated(_) | :counted(_, _) | :half_point(_) => 1
    :compared(bound) => bound.links().size
    :pooled(pool) => pool.members.sum(bound => bound.links().size)
  }

  corrects = step.findings.any(finding => contradicts(paper, finding))
  (not corrects, length, -step.findings.count(finding => finding.left.single() is not none))
}

// Whether the findings will do for a pupil who asked about this game, or about none in particular.
fn will_do(findings: [Finding], asked: Game?) -> Bool {
  if asked is some(game) { tell_of(findings, game) } else { true }
}

// Returns a step of the easiest kind that's available, or none once the answer is all in ink. With
// `asked`, it chooses among the hints that tell of that game, and there may be none.
pub fn next(problem: Puzzle, paper: Sheet, asked: Game? = none) -> Hint? {
  require paper.legible == problem.legible
  claim terminates

  // There's a hint until the answer is all in ink, and it adds to the sheet.
  claim every played: Tournament {
    if is_answer(played, problem.legible, problem.clues)
        and (asked is none or paper.shows(played)) {
      (result is none) == paper.shows(played)
    }
  }

  claim if result is some(found) { found.adds_to(problem, paper) }

  // A hint about a game tells something new of that game.
  claim if asked is some(game) and result is some(found) { found.is_news_of(game, paper) }

  // A game goes without one only if it has no proved mark to ink, and no step says more of it.
  claim if asked is some(game) and result is none {
    any basis: Grid {
      is_knowable(basis, problem, paper)
        and not (game.is_among(basis.size)
          and basis.is_settled(game)
          and paper.at(game) is :pencil(_))
        and every technique: Technique {
          if Int(technique) <= Int(problem.hardest) {
            is_spent_on(asked, basis, premise.from_clues(problem.clues), technique)
          }
        }
    }
  }

  // It rests only on what's on the sheet, and not on a guess that the steps haven't reached.
  claim if result is some(found) { is_knowable(found.basis, problem, paper) }

  // No easier kind of step was available.
  claim if result is some(found) and found.argument is :step(technique, _) {
    every easier: Technique {
      if Int(easier) < Int(technique) {
        is_spent_on(asked, found.basis, premise.from_clues(problem.clues), easier)
      }
    }
  }

  // It's one deduction step from there, or else repeats what's there.
  claim if result is some(found) {
    match found.argument {
      :step(technique, reason) => deduction.steps(
        found.basis,
        premise.from_clues(problem.clues),
        technique,
      ).has(Step { reason, findings: found.findings })
      :one_mark_left => found.findings.all(finding => finding.left == found.basis.at(finding.game))
    }
  }

  // What it rests on is true, whatever mistakes the sheet has, and so is what it tells the pupil.
  claim every played: Tournament {
    if is_answer(played, problem.legible, problem.clues) and result is some(found) {
      found.basis.allows(played) and all_true(found.findings, played)
    }
  }

  basis = knowable(problem, paper)
  games = all_games(basis.size)
  for index, game in games {
    invariant every done in games[..index] {
      not (is_wanted(done, asked) and basis.is_settled(done) and paper.at(done) is :pencil(_))
    }

    if basis.is_settled(game) and paper.at(game) is :pencil(_) {
      findings: List<Finding> = [Finding { game, left: basis.at(game) }]
      if will_do(findings, asked) { return Hint { basis, argument: :one_mark_left, findings } }
    }
  }

  premises = premise.from_clues(problem.clues)
  prove every played: Tournament {
    if is_answer(played, problem.legible, problem.clues) {
      basis.allows(played) and premise.all_hold(premises, played)
    }
  }

  prove any played: Tournament { is_answer(played, problem.legible, problem.clues) }
  for index, technique in problem.hardest.and_easier() {
    invariant every tried: Technique {
      if Int(tried) < index { is_spent_on(asked, basis, premises, tried) }
    }

    available =
      deduction.steps(basis, premises, technique).filter(step => will_do(step.findings, asked))
    if available.min_by(step => rank(step, paper)) is some(best) {
      proof step_is_news(problem, paper, basis, technique, best.findings)
      return Hint { basis, argument: :step(technique, best.reason), findings: best.findings }
    }
  }

  prove if asked is none { is_stuck(basis, premises, problem.hardest, none) }
  prove if asked is none { basis.is_complete() }
  none
}

// What to write on the sheet for a finding.
pub fn entry_for(finding: Finding) -> Entry {
  if finding.left.single() is some(ending) { :ink(ending) } else { :pencil(finding.left) }
}

// The basis has taken in all that it can from the sheet, so any step from there goes beyond the
// sheet.
proof fn step_is_news(
  problem: Puzzle,
  paper: Sheet,
  basis: Grid,
  technique: Technique,
  findings: [Finding],
) {
  require basis.size == problem.legible.size, Int(technique) <= Int(problem.hardest)
  require is_stuck(basis, premise.from_clues(problem.clues), problem.hardest, paper.possible())
  require every finding in findings { finding.narrows(basis) and not finding.left.is_empty() }
  require every finding in findings {
    every ending: Outcome {
      if basis.is_open_to(finding.game, ending) and not finding.left.has(ending) {
        can_rule_out(basis, premise.from_clues(problem.clues), technique, finding.game, ending)
      }
    }
  }

  claim every finding in findings {
    finding.game.is_among(basis.size) and any ending: Outcome {
      paper.at(finding.game).possible().has(ending)
        and not finding.left.has(ending)
        and can_rule_out(basis, premise.from_clues(problem.clues), technique, finding.game, ending)
    }
  }

  prove every finding in findings {
    every ending: Outcome {
      if basis.is_open_to(finding.game, ending) and not finding.left.has(ending) {
        paper.at(finding.game).possible().has(ending) and finding.game.is_among(basis.size)
      }
    }
  } by {
    reasoning.stays_among(basis, premise.from_clues(problem.clues), technique, finding.game, ending)
  }
}
