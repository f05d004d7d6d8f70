// What's kept of a puzzle in play. It may have come from a file, so nothing here is trusted.
import ./outcome { Outcome, Outcomes }
import ./sheet { Entry }
import ./tournament { Game }

// The first solving has its results, in the order of `all_games`, so that it can be checked.
pub data KeptSolving { results: List<Outcome>, hints: Size }

// The sheet isn't kept, but is made again from the moves, so it can't disagree with its undo.
pub data Progress {
  moves: List<List<(Game, Entry)>>,
  conclusions: List<List<(Game, Outcomes)>>,
  solving: KeptSolving?,
}
