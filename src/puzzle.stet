// A puzzle, which can exist only if the deduction steps finish it.
import ./clue { Clue }
import ./deduction { Technique, deduce }
import ./grid { Grid }
import ./premise
import ./tournament { Game, Tournament }

// `legible` has the results that weren't smudged, and `hardest` is the hardest kind of reasoning
// that's needed. The answer is kept only for proofs, so no hint can look at it.
pub type Puzzle {
  pub readonly legible: Grid,
  pub readonly clues: List<Clue>,
  pub readonly hardest: Technique,
  answer: ProofOnly<Tournament>,
}
  // There's an answer.
  claim is_answer(@answer, @legible, @clues)

  // There's no other.
  claim every played: Tournament {
    if is_answer(played, @legible, @clues) { has_same_results(played, @answer) }
  }

pub spec fn is_answer(played: Tournament, legible: Grid, clues: [Clue]) -> Bool {
  legible.allows(played) and every said in clues { said.is_true_of(played) }
}

spec fn has_same_results(a: Tournament, b: Tournament) -> Bool {
  every game: Game {
    if game.player < a.size and game.opponent < a.size { a.at(game) == b.at(game) }
  }
}

// Returns none unless steps up to `allowed` restore the whole tournament.
pub fn Puzzle.of(played: Tournament, legible: Grid, clues: [Clue], allowed: Technique) -> Puzzle? {
  require legible.agrees_with(played), clues.all(said => said.is_true_of(played))

  progress = deduce(legible, premise.from_clues(clues), allowed)
  if not progress.known.is_complete() { return none }
  Puzzle { legible, clues, hardest: progress.hardest, answer: proof_only(played) }
}
