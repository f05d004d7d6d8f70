import ./deduction
import ./premise
import ./samples { game }

fn Round.fill_in_answer(edit self) {
  answer = deduction.deduce(@problem.legible, premise.from_clues(@problem.clues), :pooling).known
  for each_game in all_games(@level.size) {
    @cursor = each_game
    @enter(answer.at(each_game).single() else panic("the steps finish every puzzle"))
  }
}

test "a number always gives the same puzzle" {
  expect Round.new(:rook, 7).problem.clues == Round.new(:rook, 7).problem.clues
  expect Round.new(:rook, 7).problem.clues != Round.new(:rook, 8).problem.clues
}

test "the cursor jumps over the diagonal and goes round" {
  var current = Round.new(:pawn, 1)
  current.cursor = game(0, 1)
  current.move_cursor(1, 0)
  expect current.cursor == game(2, 1)
  current.move_cursor(0, 1)
  expect current.cursor == game(2, 3)
  current.move_cursor(1, 0)
  expect current.cursor == game(0, 3)
}

test "the answer solves the puzzle, and no sheet with one slip does" {
  var current = Round.new(each(Grade.all), 1)
  expect current.verdict() is :unfinished
  current.fill_in_answer()
  for slip in all_games(current.level.size) {
    if current.problem.legible.is_settled(slip) { continue }
    for ending in Outcome.all.filter(other => current.paper.at(slip) != :ink(other)) {
      expect current.verdict() is :solved(_)
      current.cursor = slip
      current.enter(ending)
      expect current.verdict() is :breaks(_)
      current.undo()
    }
  }
}

test "undo brings back pencil marks, and skips keys that changed nothing" {
  var current = Round.new(:pawn, 1)
  current.uses_pencil = true
  current.enter(:win)
  current.enter(:draw)
  marked = current.paper
  current.uses_pencil = false
  current.enter(:loss)
  current.enter(:loss)
  current.undo()
  expect current.paper == marked
  for _ in 0..3 { current.undo() }
  expect current.paper == Round.new(:pawn, 1).paper
}
