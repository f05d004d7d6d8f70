// The clues in the form that deductions use, which remembers where each came from.
import ./clue { Clue, Place }
import ./tournament { PlayerCount, Tournament }

// `source` is a position in the puzzle's clues. If `named` has a place, then `fact` is what follows
// from that clue once we know whose place it is.
pub data Premise { fact: Clue, source: Size, named: Place? = none }

pub spec fn all_hold(premises: [Premise], played: Tournament) -> Bool {
  every given in premises { given.fact.is_true_of(played) }
}

pub spec fn all_among(premises: [Premise], size: PlayerCount) -> Bool {
  every given in premises { given.fact.is_among(size) }
}

pub spec fn says(premises: [Premise], fact: Clue) -> Bool {
  any given in premises { given.fact == fact }
}

pub spec fn says_all(premises: [Premise], others: [Premise]) -> Bool {
  every other in others { says(premises, other.fact) }
}

pub fn from_clues(clues: [Clue]) -> List<Premise> {
  claim never panics
  claim result.size == clues.size and every i in 0..clues.size { result[i].fact == clues[i] }

  List.filled_by(clues.size, source => Premise { fact: clues[source], source })
}
