// Pupils who work at invented puzzles, and sheets as they might leave them.
import random { Rng }
import ./counting { Finding }
import ./grade { Grade }
import ./grid { Grid }
import ./hint { Hint }
import ./inventor
import ./outcome { Outcome, Outcomes, any_outcome }
import ./puzzle { Puzzle }
import ./sheet { Sheet }
import ./tournament { Game, all_games }
import ./wording { Child }

// The seed decides both the puzzle and all that the pupil does at random.
pub data Pupil { problem: Puzzle, paper: Sheet, rng: Rng }

pub fn Pupil.new(level: Grade, seed: Int) -> Pupil {
  var rng = random.new(seed)
  problem = inventor.invent(level, edit rng)
  Pupil { paper: Sheet.new(problem.legible), problem, rng }
}

pub fn Pupil.choose_children(edit self) -> List<Child> {
  wording.choose_children(@problem.legible.size, edit @rng)
}

pub fn Pupil.games(self) -> List<Game> { all_games(@problem.legible.size) }

pub fn Pupil.next_hint(self, asked: Game? = none) -> Hint? { hint.next(@problem, @paper, asked) }

// Takes a new sheet. A scribbled one has something at random, or nothing, in each smudged game.
pub fn Pupil.begin(edit self, is_scribbled: Bool) {
  @paper = Sheet.new(@problem.legible)
  if not is_scribbled { return }
  for written in @games() {
    ending = Outcome.all[@rng.below(3)]
    @paper.write(written, match @rng.below(4) {
      0 => :blank
      1 => :ink(ending)
      2 => :pencil(Outcomes.only(ending))
      else => :pencil(Outcomes.except(ending))
    })
  }
}

// Writes the findings in as the game would.
pub fn Pupil.write_in(edit self, findings: [Finding]) {
  for finding in findings { @paper.write(finding.game, hint.entry_for(finding)) }
}

// Writes each finding in pen or in pencil. If one leaves two outcomes, this may guess between them.
pub fn Pupil.jot(edit self, findings: [Finding]) {
  for finding in findings {
    endings = Outcome.all.filter(ending => finding.left.has(ending))
    guess = endings[@rng.below(endings.size)]
    @paper.write(finding.game, match @rng.below(3) {
      0 => :ink(guess)
      1 => :pencil(Outcomes.only(guess))
      else => :pencil(finding.left)
    })
  }
}

// Shows just what's known, with every result in pen.
pub fn tidy_sheet(known: Grid) -> Sheet {
  var paper = Sheet.new(Grid.blank(known.size))
  for game in all_games(known.size).filter(game => known.at(game) != any_outcome) {
    paper.write(game, hint.entry_for(Finding { game, left: known.at(game) }))
  }

  paper
}

pub fn without_underlined(paper: Sheet, found: Hint) -> Sheet {
  var counted = copy paper
  for game in all_games(found.basis.size) {
    if paper.at(game).possible() != found.basis.at(game) { counted.write(game, :blank) }
  }

  counted
}
