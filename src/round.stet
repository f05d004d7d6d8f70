// One puzzle in play: the sheet, the cursor, and what the pupil can do with them.
import random
import ./grade { Grade }
import ./inventor
import ./outcome { Outcome }
import ./puzzle { Puzzle }
import ./sheet { Entry, Sheet }
import ./tournament { Game, Tournament, all_games }
import ./wording { Child }

pub type PuzzleNumber = Int where it >= 1, "must be 1 or more"

pub type Verdict =
  | unfinished
  | breaks(clues: List<Size>)  // Every result is in ink, but these clues are false of them.
  | solved(Tournament)

// What a game's cell held before it was changed.
data Change { game: Game, before: Entry }

pub type Round {
  pub readonly level: Grade,
  pub readonly number: PuzzleNumber,
  pub readonly problem: Puzzle,
  pub readonly children: List<Child>,
  pub readonly paper: Sheet,
  pub readonly cursor: Game,
  pub uses_pencil: Bool = false,
  history: List<List<Change>> = [],
}

// A grade and a number always give the same puzzle, so that a class can share one.
pub fn Round.new(level: Grade, number: PuzzleNumber) -> Round {
  var rng = random.stream(number, Int(level))
  children = wording.choose_children(level.size, edit rng)
  problem = inventor.invent(level, edit rng)
  cursor = all_games(level.size).first_where(game => not problem.legible.is_settled(game))
    else panic("most results are smudged")
  Round { level, number, children, cursor, paper: Sheet.new(problem.legible), problem }
}

// Jumps over the diagonal, and goes round at the edges.
pub fn Round.move_cursor(edit self, down: Int, right: Int) {
  var row: Int = @cursor.player, column: Int = @cursor.opponent
  loop {
    row = (row + down).floor_mod(@level.size)
    column = (column + right).floor_mod(@level.size)
    if Game.between(row, column) is some(game) {
      @cursor = game
      return
    }
  }
}

pub fn Round.games_left(self) -> Int {
  all_games(@level.size).count(game => @paper.at(game) is not :ink(_))
}

// The sheet is judged by the clues, as the pupil could judge it.
pub fn Round.verdict(self) -> Verdict {
  if @games_left() > 0 { return :unfinished }
  played = @paper.possible().to_tournament() else panic("every game is in ink")
  var broken = List<Size>()
  for source, said in @problem.clues {
    if not said.is_true_of(played) { broken.push(source) }
  }

  if broken.is_empty() { :solved(played) } else { :breaks(broken) }
}

// Writes the entries as one move, which one undo takes back.
fn Round.write(edit self, entries: [(Game, Entry)]) {
  var changes = List<Change>()
  for (game, entry) in entries {
    before = @paper.at(game)
    @paper.write(game, entry)
    if @paper.at(game) != before { changes.push(Change { game, before }) }
  }

  if not changes.is_empty() { @history.push(changes) }
}

pub fn Round.enter(edit self, ending: Outcome) {
  entry = if @uses_pencil { @paper.at(@cursor).toggled(ending) } else { Entry.ink(ending) }
  @write([(@cursor, entry)])
}

pub fn Round.erase(edit self) { @write([(@cursor, :blank)]) }

pub fn Round.undo(edit self) {
  changes = @history.pop() else return
  for change in reverse changes {
    @paper.write(change.game, change.before)
    @cursor = change.game
  }
}
