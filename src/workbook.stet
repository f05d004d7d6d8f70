// All of one pupil's work while they play, and which of it has yet to be saved.
import ./name { Name }
import ./round { Round }
import ./work { Found, PuzzleId, Work }

// The screen copies its state at every key, so the pages are shared.
pub type Workbook {
  pub readonly pupil: Name,
  pages: Map<PuzzleId, Frozen<Work>>,
  unsaved: List<PuzzleId> = [],
  damaged: List<PuzzleId>,  // These have a file that has to be set aside before a save.
  pub readonly tells_of_damage: Bool,
}

// A name stays as it was spelled when work was first kept.
pub fn first_spelling(kept: [Work]) -> Name? { kept.min_by(page => page.order)?.pupil }

pub fn Workbook.new(typed: Name, found: Found) -> Workbook {
  Workbook {
    pupil: first_spelling(found.kept) else typed,
    pages: Map.of(found.kept, page => (page.puzzle, Frozen.of(page))),
    damaged: found.damaged.map(slot => slot.puzzle),
    tells_of_damage: not found.damaged.is_empty(),
  }
}

// Inventing a puzzle takes a while, so its work is only held against it here, when it's opened.
pub fn Workbook.open(edit self, puzzle: PuzzleId) -> Round {
  fresh = Round.new(puzzle.level, puzzle.number)
  if @pages.get(puzzle) is some(page) {
    if fresh.resumed(page.progress) is some(resumed) { return resumed }
    _ = @pages.swap_remove(puzzle)
    @damaged.push(puzzle)
  }

  if @is_damaged(puzzle) { @tells_of_damage = true }
  fresh
}

// Of the puzzles that the pupil has never solved, the one that was last worked on.
pub fn Workbook.unfinished(self) -> PuzzleId? {
  @pages.values().filter(page => page.progress.solving is none).max_by(page => page.order)?.puzzle
}

// Call this when the pupil has worked on the puzzle.
pub fn Workbook.record(edit self, current: Round) {
  puzzle = PuzzleId { level: current.level, number: current.number }
  order = 1 + (@pages.map((_, page) => page.order).max() else 0)
  @pages[puzzle] = Frozen.of(Work { pupil: @pupil, puzzle, order, progress: current.progress() })
  @unsaved.push_unique(puzzle)
  @tells_of_damage = false
}

pub fn Workbook.is_damaged(self, puzzle: PuzzleId) -> Bool { @damaged.has(puzzle) }

pub fn Workbook.is_saved(self) -> Bool { @unsaved.is_empty() }

pub fn Workbook.unsaved_work(self) -> List<Frozen<Work>> {
  @unsaved.map(puzzle => @pages.get(puzzle) else panic("it was recorded"))
}

pub fn Workbook.mark_saved(edit self, puzzle: PuzzleId) {
  @unsaved.retain(other => other != puzzle)
  @damaged.retain(other => other != puzzle)
}
