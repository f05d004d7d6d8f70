// One puzzle in play: the sheet, the cursor, and what the pupil can do with them.
// Its hints and its kept progress are parts of this module, since Round's claims cover all three.
part round_hints, round_progress

import random
import ./clue
import ./grade { Grade }
import ./grid { Grid }
import ./inventor
import ./outcome { Outcome }
import ./puzzle { Puzzle, is_answer }
import ./sheet { Entry, Sheet }
import ./tournament { Game, Tournament, all_games }
import ./wording { Child }

pub type PuzzleNumber = Int where it >= 1, "must be 1 or more"

pub type Verdict =
  | unfinished
  | breaks(clues: List<Size>)  // Every result is in ink, but these clues are false of them.
  | solved(Tournament)

// What a game's cell held before and after it was changed.
data Change { game: Game, before: Entry, after: Entry }

pub data Solving { played: Tournament, hints: Size }

pub type Round {
  pub readonly level: Grade,
  pub readonly number: PuzzleNumber,
  pub readonly problem: Puzzle,
  pub readonly children: List<Child>,
  pub readonly paper: Sheet,
  pub readonly cursor: Game,
  pub uses_pencil: Bool = false,
  pub readonly hint_panel: HintPanel = :closed,
  pub readonly first_solving: Solving? = none,
  conclusions_given: List<Grid> = [],
  history: List<List<Change>> = [],
  has_new_work: Bool = false,
}
  // The sheet is the puzzle's own, so the puzzle's legible results stay on it.
  claim @paper.legible == @problem.legible and @problem.legible.size == @level.size

  // The grade on the screen is the puzzle's own.
  claim @problem.hardest == @level.technique

  // A hint is never left open after something that it rests on has been taken off the sheet.
  claim if @hint_panel is :open(open) {
    every game: Game {
      open.found.basis.at(game).has_all(@paper.at(game).possible())
    }
  }

  // Nor is it left open once it's no longer news.
  claim if @hint_panel is :open(open) { open.found.adds_to(@problem, @paper) }

  // It tells something new of the game that it asks the pupil about.
  claim if @hint_panel is :open(open) { open.found.is_news_of(open.subject, @paper) }

  // No conclusion is counted twice.
  claim every given in @conclusions_given { @conclusions_given.count(other => other == given) == 1 }

  // A solving on record is of the puzzle's answer, even if it came from a file.
  claim if @first_solving is some(first) {
    is_answer(first.played, @problem.legible, @problem.clues)
  }

  // It's recorded only while the sheet shows it, with the count of hints, and then never changes.
  claim every method {
    if old @first_solving is some(first) {
      @first_solving == first
    } else if @first_solving is some(first) {
      @paper.shows(first.played) and first.hints == @conclusions_given.size
    } else {
      true
    }
  }

// A grade and a number always give the same puzzle, so that a class can share one.
pub fn Round.new(level: Grade, number: PuzzleNumber) -> Round {
  var rng = random.stream(number, Int(level))
  children = wording.choose_children(level.size, edit rng)
  Round.fresh(level, number, inventor.invent(level, edit rng), children)
}

fn Round.fresh(
  level: Grade,
  number: PuzzleNumber,
  take problem: Puzzle,
  take children: List<Child>,
) -> Round {
  proved require problem.legible.size == level.size and problem.hardest == level.technique

  cursor = all_games(level.size).first_where(game => not problem.legible.is_settled(game))
    else panic("most results are smudged")
  Round { level, number, children, cursor, paper: Sheet.new(problem.legible), problem }
}

// Jumps over the diagonal, and goes round at the edges.
pub fn Round.move_cursor(edit self, down: Int, right: Int) {
  var row: Int = @cursor.player, column: Int = @cursor.opponent
  loop {
    row = (row + down).floor_mod(@level.size)
    column = (column + right).floor_mod(@level.size)
    if Game.between(row, column) is some(game) {
      @cursor = game
      return
    }
  }
}

pub fn Round.change_tool(edit self) { @uses_pencil = not @uses_pencil }

pub fn Round.games_left(self) -> Int {
  claim (result == 0) == @paper.is_full()

  all_games(@level.size).count(game => @paper.at(game) is not :ink(_))
}

// The sheet is judged by the clues, as the pupil could judge it.
pub fn Round.verdict(self) -> Verdict {
  claim (result is :unfinished) == not @paper.is_full()

  // The answer is accepted, and nothing else is.
  claim every played: Tournament {
    if is_answer(played, @problem.legible, @problem.clues) {
      (result is :solved(_)) == @paper.shows(played)
    }
  }

  claim if result is :solved(played) { @paper.shows(played) }

  // A wrong sheet is told every clue that it breaks, and no other.
  claim if result is :breaks(broken) {
    not broken.is_empty() and every played: Tournament {
      if @paper.shows(played) {
        every source, said in @problem.clues { broken.has(source) == not said.is_true_of(played) }
      }
    }
  }

  if @games_left() > 0 { return :unfinished }
  played = @paper.possible().to_tournament() else panic("every game is in ink")
  prove @paper.is_full()
  prove @paper.shows(played)
  prove every other: Tournament {
    if @paper.shows(other) {
      every said in @problem.clues { said.is_true_of(other) == said.is_true_of(played) }
    }
  } by {
    prove every said in @problem.clues { said.is_true_of(other) == said.is_true_of(played) } by {
      clue.depends_only_on_results(said, other, played)
    }
  }

  var broken = List<Size>()
  for source, said in @problem.clues {
    invariant every earlier in broken { earlier < source }
    invariant every earlier in 0..source {
      broken.has(earlier) == not @problem.clues[earlier].is_true_of(played)
    }

    if not said.is_true_of(played) { broken.push(source) }
  }

  if broken.is_empty() { :solved(played) } else { :breaks(broken) }
}

// Writes the entries as one move, which one undo takes back.
fn Round.write(edit self, entries: [(Game, Entry)]) {
  claim @hint_panel is not :open(_) and @paper.legible == (old @paper).legible
  claim if every (game, entry) in entries { @paper.accepts(game, entry) } {
    every game: Game {
      if any (written, _) in entries { written.is_same_as(game) } {
        any (written, entry) in entries { written.is_same_as(game) and @paper.at(written) == entry }
      } else {
        @paper.at(game) == (old @paper).at(game)
      }
    }
  }

  if @hint_panel is :open(_) { @hint_panel = :closed }
  var changes = List<Change>()
  for index, (game, entry) in entries {
    invariant if every (written, each) in entries { @paper.accepts(written, each) } {
      every other: Game {
        if any (written, _) in entries[..index] { written.is_same_as(other) } {
          any (written, each) in entries[..index] {
            written.is_same_as(other) and @paper.at(written) == each
          }
        } else {
          @paper.at(other) == (old @paper).at(other)
        }
      }
    }

    before = @paper.at(game)
    @paper.write(game, entry)
    if @paper.at(game) != before { changes.push(Change { game, before, after: entry }) }
  }

  if changes.is_empty() { return }
  @history.push(changes)
  @has_new_work = true
  if @first_solving is none and @verdict() is :solved(played) {
    @first_solving = Solving { played, hints: @hints_used() }
  }
}

pub fn Round.enter(edit self, ending: Outcome) {
  entry = if @uses_pencil { @paper.at(@cursor).toggled(ending) } else { Entry.ink(ending) }
  @write([(@cursor, entry)])
}

pub fn Round.erase(edit self) { @write([(@cursor, :blank)]) }

pub fn Round.undo(edit self) {
  changes = @history.pop() else return
  @close_hint()
  @has_new_work = true
  for change in reverse changes {
    @paper.write(change.game, change.before)
    @cursor = change.game
  }
}

pub fn Round.is_under_way(self) -> Bool { not @history.is_empty() and @verdict() is not :solved(_) }
