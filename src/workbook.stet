// All of one pupil's work while they play, and which of it has yet to be saved.
import ./name { Name }
import ./round { Round }
import ./work { Found, PuzzleId, Slot, Work }

// The screen copies its state at every key, so the pages are shared.
pub type Workbook {
  pub readonly pupil: Name,
  pages: Map<PuzzleId, Frozen<Work>>,
  unsaved: List<PuzzleId> = [],
  last_seen: Map<PuzzleId, Frozen<Work>> = Map(),  // What an opened puzzle's file last held.
  in_doubt: Map<PuzzleId, Frozen<Work>> = Map(),   // A save that failed may have been written.
  damaged: List<PuzzleId>,
  unreadable: List<PuzzleId> = [],  // The system wouldn't read these on opening.
  pub readonly tells_of_damage: Bool,
}

// A name stays as it was spelled when work was first kept.
pub fn first_spelling(kept: [Work]) -> Name? { kept.min_by(page => page.order)?.pupil }

pub fn Workbook.new(typed: Name, found: Found) -> Workbook {
  Workbook {
    pupil: first_spelling(found.kept) else typed,
    pages: Map.of(found.kept, page => (page.puzzle, Frozen.of(page))),
    damaged: found.damaged.map(slot => slot.puzzle),
    tells_of_damage: not found.damaged.is_empty(),
  }
}

fn Workbook.page(self, puzzle: PuzzleId) -> Frozen<Work> {
  @pages.get(puzzle) else panic("it was recorded")
}

// Brings back work that this window recorded, on any sheet of its puzzle.
fn Workbook.own_sheet(self, like: Round) -> Round {
  like.resumed(@page(PuzzleId.of(like)).progress) else panic("play keeps the rules of the sheet")
}

// `found` is what the folder has for the puzzle now. If that's no good, any earlier page is used.
// Inventing a puzzle takes a while, so its work isn't held against it until it's opened.
pub fn Workbook.open(edit self, puzzle: PuzzleId, found: Found) -> Round {
  fresh = Round.new(puzzle.level, puzzle.number)
  if @unsaved.has(puzzle) { return @own_sheet(fresh) }
  var candidates = found.kept.map(page => Frozen.of(page))
  if @pages.swap_remove(puzzle) is some(earlier) { candidates.push(earlier) }
  for page in candidates {
    resumed = fresh.resumed(page.progress) else continue
    @pages[puzzle] = page
    @mark_saved(puzzle)
    if @damaged.is_empty() { @tells_of_damage = false }
    return resumed
  }

  if not (candidates.is_empty() and found.damaged.is_empty()) { @damaged.push_unique(puzzle) }
  if not found.unreadable.is_empty() { @unreadable.push_unique(puzzle) }
  if @damaged.has(puzzle) { @tells_of_damage = true }
  fresh
}

// Of the puzzles that the pupil has never solved, the one that was last worked on.
pub fn Workbook.unfinished(self) -> PuzzleId? {
  @pages.values().filter(page => page.progress.solving is none).max_by(page => page.order)?.puzzle
}

// Call this when the pupil has worked on the puzzle.
pub fn Workbook.record(edit self, current: Round) {
  puzzle = PuzzleId.of(current)
  order = 1 + (@pages.map((_, page) => page.order).max() else 0)
  @pages[puzzle] = Frozen.of(Work { pupil: @pupil, puzzle, order, progress: current.progress() })
  @unsaved.push_unique(puzzle)
  @tells_of_damage = false
}

pub fn Workbook.was_unreadable(self, puzzle: PuzzleId) -> Bool { @unreadable.has(puzzle) }

// Whether this window made the work, or has already taken it in.
pub fn Workbook.knows(self, held: Work) -> Bool {
  [@last_seen.get(held.puzzle), @in_doubt.get(held.puzzle), @pages.get(held.puzzle)].any(
    known => known is some(page) and page.progress == held.progress
  )
}

pub fn Workbook.mark_seen(edit self, held: Work) { @last_seen[held.puzzle] = Frozen.of(held) }

// Adds another sheet's hints, and any solving, to the unsaved work on its puzzle.
pub fn Workbook.credit(edit self, other: Round) {
  puzzle = PuzzleId.of(other)
  progress = @own_sheet(other).credited_with(other).progress()
  @pages[puzzle] = Frozen.of(Work { pupil: @pupil, puzzle, order: @page(puzzle).order, progress })
}

pub fn Workbook.is_saved(self) -> Bool { @unsaved.is_empty() }

pub fn Workbook.unsaved_slots(self) -> List<Slot> { @unsaved.map(puzzle => @page(puzzle).slot()) }

// Returns the work to write.
pub fn Workbook.begin_save(edit self, puzzle: PuzzleId) -> Frozen<Work> {
  @in_doubt[puzzle] = @page(puzzle)
  @page(puzzle)
}

pub fn Workbook.mark_saved(edit self, puzzle: PuzzleId) {
  @last_seen[puzzle] = @page(puzzle)
  _ = @in_doubt.swap_remove(puzzle)
  @unsaved.retain(other => other != puzzle)
  @damaged.retain(other => other != puzzle)
  @unreadable.retain(other => other != puzzle)
}
