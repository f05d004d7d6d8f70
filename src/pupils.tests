// Sheets as a pupil might leave them.
import random { Rng }
import ./outcome { Outcome, Outcomes }
import ./sheet { Sheet }
import ./tournament { all_games }

// Writes something at random in every game that can be changed, or rubs it out.
pub fn scribble(edit paper: Sheet, edit rng: Rng) {
  for written in all_games(paper.legible.size) {
    ending = Outcome.all[rng.below(3)]
    paper.write(written, match rng.below(4) {
      0 => :blank
      1 => :ink(ending)
      2 => :pencil(Outcomes.only(ending))
      else => :pencil(Outcomes.except(ending))
    })
  }
}
