// Sheets as a pupil might leave them.
import random { Rng }
import ./counting { Finding }
import ./grid { Grid }
import ./hint { Hint }
import ./outcome { Outcome, Outcomes, any_outcome }
import ./sheet { Sheet }
import ./tournament { all_games }

// Writes something at random in every game that can be changed, or rubs it out.
pub fn scribble(edit paper: Sheet, edit rng: Rng) {
  for written in all_games(paper.legible.size) {
    ending = Outcome.all[rng.below(3)]
    paper.write(written, match rng.below(4) {
      0 => :blank
      1 => :ink(ending)
      2 => :pencil(Outcomes.only(ending))
      else => :pencil(Outcomes.except(ending))
    })
  }
}

// Shows just what's known, with every result in pen.
pub fn tidy_sheet(known: Grid) -> Sheet {
  var paper = Sheet.new(Grid.blank(known.size))
  for game in all_games(known.size).filter(game => known.at(game) != any_outcome) {
    paper.write(game, hint.entry_for(Finding { game, left: known.at(game) }))
  }

  paper
}

pub fn without_underlined(paper: Sheet, found: Hint) -> Sheet {
  var counted = copy paper
  for game in all_games(found.basis.size) {
    if paper.at(game).possible() != found.basis.at(game) { counted.write(game, :blank) }
  }

  counted
}

// Writes a finding in pen or in pencil. If it leaves two outcomes, this may guess one of them.
pub fn jot(edit paper: Sheet, finding: Finding, edit rng: Rng) {
  endings = Outcome.all.filter(ending => finding.left.has(ending))
  guess = endings[rng.below(endings.size)]
  paper.write(finding.game, match rng.below(3) {
    0 => :ink(guess)
    1 => :pencil(Outcomes.only(guess))
    else => :pencil(finding.left)
  })
}
