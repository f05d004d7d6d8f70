// All of one pupil's work while they play, and what this window knows of the files that keep it.
import ./name { Name }
import ./round { Round }
import ./work { Contents, Found, PuzzleId, Slot, Work }

// Why a puzzle had to begin afresh. A save may set a file aside unread only if it was `unreadable`
// on opening too, since the pupil has then been told.
type Damage = unusable | unreadable

// What's known of a file while its page waits to be saved. Each part may be missing by itself.
data Backlog {
  damage: Damage? = none,           // It stands until a save succeeds.
  last_seen: Frozen<Work>? = none,  // This is the last good work that the file held.
  in_doubt: Frozen<Work>? = none,   // A save that failed may have written this all the same.
}

// Work puts any file `behind`, and only a save makes it `sound` again. Opening a puzzle that isn't
// behind finds it `sound` or `damaged`.
type FileState =
  | sound            // The puzzle has no page, or one that came from the file or was saved to it.
  | damaged(Damage)  // The puzzle has no page.
  | behind(Backlog)  // The puzzle has a page that isn't saved.

pub type Workbook {
  pub readonly pupil: Name,

  // The latest work on each puzzle. The screen copies its state at every key, so these are shared.
  pages: Map<PuzzleId, Frozen<Work>>,

  // This leaves out the files that are sound, and has those that are behind in the order to save.
  files: Map<PuzzleId, FileState>,
  pub readonly tells_of_damage: Bool,
}

// A name stays as it was spelled when work was first kept.
pub fn first_spelling(kept: [Work]) -> Name? { kept.min_by(page => page.order)?.pupil }

pub fn Workbook.new(typed: Name, found: Found) -> Workbook {
  Workbook {
    pupil: first_spelling(found.kept) else typed,
    pages: Map.of(found.kept, page => (page.puzzle, Frozen.of(page))),
    files: Map.of(found.damaged, slot => (slot.puzzle, FileState.damaged(:unusable))),
    tells_of_damage: not found.damaged.is_empty(),
  }
}

fn FileState.damage(self) -> Damage? {
  match self {
    :sound => none
    :damaged(damage) => damage
    :behind(backlog) => backlog.damage
  }
}

fn Workbook.page(self, puzzle: PuzzleId) -> Frozen<Work> {
  @pages.get(puzzle) else panic("it was recorded")
}

fn Workbook.file(self, puzzle: PuzzleId) -> FileState { @files.get(puzzle) else :sound }

fn Workbook.forget_trouble(edit self, puzzle: PuzzleId) {
  @files.retain((other, _) => other != puzzle)
}

fn Workbook.backlog(self, puzzle: PuzzleId) -> edit Backlog {
  if edit @files.get(puzzle) is some(:behind(backlog)) { return backlog }
  panic("only unsaved work is being saved")
}

// Brings back work that this window recorded, on any sheet of its puzzle.
fn Workbook.own_sheet(self, like: Round) -> Round {
  like.resumed(@page(PuzzleId.of(like)).progress) else panic("play keeps the rules of the sheet")
}

// `contents` is what the puzzle's file has now. If that's no good, any earlier page is used.
// Inventing a puzzle takes a while, so its work isn't held against it until it's opened.
pub fn Workbook.open(edit self, puzzle: PuzzleId, contents: Contents) -> Round {
  fresh = Round.new(puzzle.level, puzzle.number)
  if @file(puzzle) is :behind(_) { return @own_sheet(fresh) }
  var candidates = List<Frozen<Work>>()
  if contents is :whole(kept) { candidates.push(Frozen.of(kept)) }
  if @pages.swap_remove(puzzle) is some(earlier) { candidates.push(earlier) }
  for page in candidates {
    resumed = fresh.resumed(page.progress) else continue
    @pages[puzzle] = page
    @forget_trouble(puzzle)
    if @files.all((_, file) => file.damage() is none) { @tells_of_damage = false }
    return resumed
  }

  if contents is :unreadable {
    @files[puzzle] = :damaged(:unreadable)
  } else if @file(puzzle) is :sound and (contents is :garbled or not candidates.is_empty()) {
    @files[puzzle] = :damaged(:unusable)
  }

  if @file(puzzle) is :damaged(_) { @tells_of_damage = true }
  fresh
}

// Of the puzzles that the pupil has never solved, the one that was last worked on.
pub fn Workbook.unfinished(self) -> PuzzleId? {
  @pages.values().filter(page => page.progress.solving is none).max_by(page => page.order)?.puzzle
}

// Call this when the pupil has worked on the puzzle.
pub fn Workbook.record(edit self, current: Round) {
  puzzle = PuzzleId.of(current)
  if @file(puzzle) is not :behind(_) {
    backlog = Backlog { damage: @file(puzzle).damage(), last_seen: @pages.get(puzzle) }
    @forget_trouble(puzzle)  // A damaged file joins the end of the order too.
    @files[puzzle] = :behind(backlog)
  }

  order = 1 + (@pages.map((_, page) => page.order).max() else 0)
  @pages[puzzle] = Frozen.of(Work { pupil: @pupil, puzzle, order, progress: current.progress() })
  @tells_of_damage = false
}

pub fn Workbook.is_saved(self) -> Bool { not @files.any((_, file) => file is :behind(_)) }

// The rest of this module is for saving, and takes only the puzzles that this lists.
pub fn Workbook.unsaved_slots(self) -> List<Slot> {
  @files.filter_map((puzzle, file) => if file is :behind(_) { @page(puzzle).slot() } else { none })
}

pub fn Workbook.was_unreadable(self, puzzle: PuzzleId) -> Bool {
  @backlog(puzzle).damage == :unreadable
}

// Whether this window made the work, or has already taken it in.
pub fn Workbook.knows(self, held: Work) -> Bool {
  backlog = @backlog(held.puzzle)
  [backlog.last_seen, backlog.in_doubt, @page(held.puzzle)].any(
    known => known is some(page) and page.progress == held.progress
  )
}

pub fn Workbook.mark_seen(edit self, held: Work) {
  @backlog(held.puzzle).last_seen = Frozen.of(held)
}

// Adds another sheet's hints, and any solving, to the unsaved work on its puzzle.
pub fn Workbook.credit(edit self, other: Round) {
  puzzle = PuzzleId.of(other)
  progress = @own_sheet(other).credited_with(other).progress()
  @pages[puzzle] = Frozen.of(Work { pupil: @pupil, puzzle, order: @page(puzzle).order, progress })
}

// Returns the work to write.
pub fn Workbook.begin_save(edit self, puzzle: PuzzleId) -> Frozen<Work> {
  page = @page(puzzle)
  @backlog(puzzle).in_doubt = page
  page
}

pub fn Workbook.mark_saved(edit self, puzzle: PuzzleId) { @forget_trouble(puzzle) }
