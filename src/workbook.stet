// All of one pupil's work while they play, and which of it has yet to be saved.
import ./name { Name }
import ./round { Round }
import ./work { PuzzleId, Work }

// The screen copies its state at every key, so the pages are shared.
pub type Workbook {
  pub readonly pupil: Name,
  pages: Map<PuzzleId, Frozen<Work>>,
  unsaved: List<PuzzleId> = [],
}

// A name stays as it was spelled when work was first kept.
pub fn first_spelling(kept: [Work]) -> Name? { kept.min_by(page => page.order)?.pupil }

pub fn Workbook.new(typed: Name, kept: [Work]) -> Workbook {
  Workbook {
    pupil: first_spelling(kept) else typed,
    pages: Map.of(kept, page => (page.puzzle, Frozen.of(page))),
  }
}

pub fn Workbook.open(self, puzzle: PuzzleId) -> Round {
  fresh = Round.new(puzzle.level, puzzle.number)
  page = @pages.get(puzzle) else return fresh
  fresh.resumed(page.progress) else panic("the work keeps the rules")
}

// Call this when the pupil has worked on the puzzle.
pub fn Workbook.record(edit self, current: Round) {
  puzzle = PuzzleId { level: current.level, number: current.number }
  order = 1 + (@pages.map((_, page) => page.order).max() else 0)
  @pages[puzzle] = Frozen.of(Work { pupil: @pupil, puzzle, order, progress: current.progress() })
  @unsaved.push_unique(puzzle)
}

pub fn Workbook.is_saved(self) -> Bool { @unsaved.is_empty() }

pub fn Workbook.unsaved_work(self) -> List<Frozen<Work>> {
  @unsaved.map(puzzle => @pages.get(puzzle) else panic("it was recorded"))
}

pub fn Workbook.mark_saved(edit self, puzzle: PuzzleId) {
  @unsaved.retain(other => other != puzzle)
}
