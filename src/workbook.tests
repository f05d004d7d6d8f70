const pawn_1 = PuzzleId { level: :pawn, number: 1 }
const pawn_2 = PuzzleId { level: :pawn, number: 2 }

fn ani() -> Name { Name.of("Ani") else panic("that's a name") }

// Ani's workbook, when these puzzles' files were damaged as she arrived.
fn with_damage(puzzles: [PuzzleId]) -> Workbook {
  Workbook.new(ani(), Found { damaged: puzzles.map(puzzle => Slot { key: "ani", puzzle }) })
}

fn Workbook.work_on(edit self, puzzle: PuzzleId, contents: Contents) {
  var current = @open(puzzle, contents)
  current.enter(:win)
  @record(current)
}

test "work is saved in the order that it was begun, even on a damaged puzzle" {
  var book = with_damage([pawn_2])
  book.work_on(pawn_1, :missing)
  book.work_on(pawn_2, :garbled)
  book.work_on(pawn_1, :missing)
  expect book.unsaved_slots().map(slot => slot.puzzle) == [pawn_1, pawn_2]
}

test "a damaged file still counts as damaged until the work that replaces it is saved" {
  var book = with_damage([pawn_1, pawn_2])
  book.work_on(pawn_1, :garbled)
  is_saved = each(true, false)
  if is_saved { book.mark_saved(pawn_1) }
  progress = book.open(pawn_2, :garbled).progress()
  expect book.tells_of_damage
  _ = book.open(pawn_2, :whole(Work { pupil: ani(), puzzle: pawn_2, order: 1, progress }))
  expect book.tells_of_damage == not is_saved
}

test "a file was unreadable if it was at any opening, and not if it only was on arriving" {
  var book = with_damage([pawn_1])
  first = each(Contents.missing, Contents.garbled, Contents.unreadable)
  _ = book.open(pawn_1, first)
  book.work_on(pawn_1, each(Contents.missing, Contents.garbled))
  expect book.was_unreadable(pawn_1) == (first is :unreadable)
}
