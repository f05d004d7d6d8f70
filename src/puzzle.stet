// A puzzle, which can exist only if the deduction steps finish it.
import ./clue { Clue }
import ./deduction { Technique, deduce }
import ./grid { Grid }
import ./outcome { any_outcome }
import ./premise
import ./reasoning { is_stuck, needs }
import ./tournament { Game, Tournament, all_games, max_players }

// `legible` has the results that weren't smudged, and `hardest` is the hardest kind of reasoning
// that's needed. The answer is kept only for proofs, so no hint can look at it.
pub type Puzzle {
  pub readonly legible: Grid,
  pub readonly clues: List<Clue>,
  pub readonly hardest: Technique,
  answer: ProofOnly<Tournament>,
}
  // A result is either legible or wholly smudged, since that's all that the sheet can show.
  claim every game: Game { is_all_or_nothing(@legible, game) }

  // The clues speak only of those who played.
  claim every said in @clues { said.is_among(@legible.size) }

  // There's an answer.
  claim is_answer(@answer, @legible, @clues)

  // There's no other.
  claim every played: Tournament {
    if is_answer(played, @legible, @clues) { played.has_same_results(@answer) }
  }

  // In whatever order a pupil works, steps up to `hardest` never run out before the end.
  claim every known: Grid {
    if @legible.includes(known)
        and known.allows(@answer)
        and is_stuck(known, premise.from_clues(@clues), @hardest, none) {
      known.is_complete()
    }
  }

  // Easier steps alone do run out.
  claim @hardest == :reading or needs(@legible, premise.from_clues(@clues), @hardest, @answer)

fn is_all_or_nothing(legible: Grid, game: Game) -> Bool {
  (legible.is_settled(game) and game.is_among(legible.size)) or legible.at(game) == any_outcome
}

pub spec fn is_answer(played: Tournament, legible: Grid, clues: [Clue]) -> Bool {
  legible.allows(played) and every said in clues { said.is_true_of(played) }
}

// Returns none unless steps up to `allowed` restore the whole tournament.
pub fn Puzzle.of(played: Tournament, legible: Grid, clues: [Clue], allowed: Technique) -> Puzzle? {
  require legible.agrees_with(played), clues.all(said => said.is_true_of(played))
  require clues.all(said => said.is_among(legible.size))
  require all_games(max_players).all(game => is_all_or_nothing(legible, game))

  reached = deduce(legible, premise.from_clues(clues), allowed)
  if not reached.known.is_complete() { return none }
  Puzzle { legible, clues, hardest: reached.hardest, answer: proof_only(played) }
}

// The steps finish a puzzle just if they may use its hardest kind of reasoning.
pub proof fn grade_is_honest(problem: Puzzle, allowed: Technique) {
  claim if deduce(problem.legible, premise.from_clues(problem.clues), allowed) returns reached {
    reached.known.is_complete() == (Int(allowed) >= Int(problem.hardest))
  }

  prove premise.all_hold(premise.from_clues(problem.clues), problem.answer)
}
