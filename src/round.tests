import ./deduction
import ./outcome { Outcomes }
import ./premise
import ./samples { game }

fn Round.fill_in_answer(edit self) {
  answer = deduction.deduce(@problem.legible, premise.from_clues(@problem.clues), :pooling).known
  for each_game in all_games(@level.size) {
    @cursor = each_game
    @enter(answer.at(each_game).single() else panic("the steps finish every puzzle"))
  }
}

test "a number always gives the same puzzle" {
  expect Round.new(:rook, 7).problem.clues == Round.new(:rook, 7).problem.clues
  expect Round.new(:rook, 7).problem.clues != Round.new(:rook, 8).problem.clues
}

test "the cursor jumps over the diagonal and goes round" {
  var current = Round.new(:pawn, 1)
  current.cursor = game(0, 1)
  current.move_cursor(1, 0)
  expect current.cursor == game(2, 1)
  current.move_cursor(0, 1)
  expect current.cursor == game(2, 3)
  current.move_cursor(1, 0)
  expect current.cursor == game(0, 3)
}

test "the answer solves the puzzle, and no sheet with one slip does" {
  var current = Round.new(each(Grade.all), 1)
  expect current.verdict() is :unfinished
  current.fill_in_answer()
  for slip in all_games(current.level.size) {
    if current.problem.legible.is_settled(slip) { continue }
    for ending in Outcome.all.filter(other => current.paper.at(slip) != :ink(other)) {
      expect current.verdict() is :solved(_)
      current.cursor = slip
      current.enter(ending)
      expect current.verdict() is :breaks(_)
      current.undo()
    }
  }
}

test "undo brings back pencil marks, and skips keys that changed nothing" {
  var current = Round.new(:pawn, 1)
  current.uses_pencil = true
  current.enter(:win)
  current.enter(:draw)
  marked = current.paper
  current.uses_pencil = false
  current.enter(:loss)
  current.enter(:loss)
  current.undo()
  expect current.paper == marked
  for _ in 0..3 { current.undo() }
  expect current.paper == Round.new(:pawn, 1).paper
}

type Move = next_game | next_row | enter(Outcome) | change_tool | erase | undo | take_hint
type Moves = List<Move> where it.size <= 60

// A sheet as a plain table, with an entry in each square.
type Squares = Map<Game, Entry>

fn squares_of(paper: Sheet) -> Squares {
  games = all_games(paper.legible.size).flat_map(own => [own, own.reversed()])
  Map.of(games, own => (own, paper.at(own)))
}

table seen_by_opponent(ending: Outcome) -> Outcome {
  :win  => :loss
  :draw => :draw
  :loss => :win
}

fn write_both(edit squares: Squares, own: Game, entry: Entry) {
  squares[own] = entry
  squares[game(own.opponent, own.player)] = match entry {
    :blank => :blank
    :ink(ending) => :ink(seen_by_opponent(ending))
    :pencil(marks) => :pencil(Outcomes { win: marks.loss, draw: marks.draw, loss: marks.win })
  }
}

test "any moves leave the same sheet as on a plain table with a pile of old copies" (moves: Moves) {
  var current = Round.new(:pawn, 1)
  start = squares_of(current.paper)
  var squares = copy start, copies = List<Squares>()
  for move in moves {
    before = copy squares
    own = current.cursor
    is_smudged = start.get(own) == :blank
    match move {
      :next_game => current.move_cursor(0, 1)
      :next_row => current.move_cursor(1, 0)
      :change_tool => current.uses_pencil = not current.uses_pencil
      :enter(ending) => {
        current.enter(ending)
        held = before.get(own) else panic("the cursor is on the table")
        entry = if current.uses_pencil { held.toggled(ending) } else { Entry.ink(ending) }
        if is_smudged { write_both(edit squares, own, entry) }
      }
      :erase => {
        current.erase()
        if is_smudged { write_both(edit squares, own, :blank) }
      }
      :undo => {
        current.undo()
        if copies.pop() is some(earlier) { squares = earlier }
      }
      :take_hint => {
        current.ask_for_hint()
        if current.hint_panel is :open(open) {
          for finding in open.found.findings {
            write_both(edit squares, finding.game, hint.entry_for(finding))
          }
        }

        current.ask_for_hint()
        current.follow_hint()
      }
    }

    if move != :undo and squares != before { copies.push(before) }
    expect squares_of(current.paper) == squares
  }

  for _ in copies { current.undo() }
  expect squares_of(current.paper) == start
}

fn Round.make(edit self, move: Move) {
  match move {
    :next_game => @move_cursor(0, 1)
    :next_row => @move_cursor(1, 0)
    :change_tool => @uses_pencil = not @uses_pencil
    :enter(ending) => @enter(ending)
    :erase => @erase()
    :undo => @undo()
    :take_hint => {
      for _ in 0..2 { @ask_for_hint() }
      @follow_hint()
    }
  }
}

const fresh_rounds: List<Round> = [Round.new(:pawn, 1), Round.new(:rook, 11)]

test "leaving and coming back before every move only resets the pen and the cursor" (moves: Moves) {
  fresh = fresh_rounds[each(0..fresh_rounds.size)]
  var stayed = copy fresh, returned = copy fresh
  for move in moves {
    returned.make(move)
    stayed.make(move)
    returned = fresh.resumed(returned.progress()) else panic("it was refused")
    expect returned.cursor == fresh.cursor and not returned.uses_pencil
    (returned.cursor, returned.uses_pencil) = (stayed.cursor, stayed.uses_pencil)
    expect returned.paper == stayed.paper and returned.history == stayed.history
    expect returned.conclusions_given == stayed.conclusions_given
    expect returned.first_solving == stayed.first_solving and returned.hint_panel is :closed
  }
}

test "the first solving stays on record, whatever is done afterwards" (moves: Moves) {
  var current = Round.new(:pawn, 1)
  current.make(:take_hint)
  expect current.first_solving is none
  current.fill_in_answer()
  :solved(played) = current.verdict() else panic("that's the answer")
  for move in moves { current.make(move) }
  expect current.first_solving == Solving { played, hints: 1 }
  current.fill_in_answer()
  expect current.resumed(current.progress())?.first_solving == Solving { played, hints: 1 }
}

test "progress that breaks a rule is refused" {
  var current = Round.new(:pawn, 1)
  current.make(:take_hint)
  current.fill_in_answer()
  var kept = current.progress()
  expect current.resumed(kept) is not none
  results = kept.solving?.results else panic("it's solved")
  match each(0..10) {
    0 => kept.moves.push([(game(1, 2), :ink(:win))])  // That game is legible.
    1 => kept.moves.push([(game(0, 4), :ink(:win))])  // There are only four players.
    2 => kept.moves.push([(game(0, 1), :pencil(Outcomes {}))])
    3 => kept.conclusions.push(kept.conclusions[0])
    4 => kept.conclusions.push([])
    5 => kept.conclusions.push([(game(5, 0), Outcomes { win: true })])
    6 => kept.solving = none
    7 => kept.solving = KeptSolving { results, hints: 2 }
    8 => kept.solving = KeptSolving { results: results[1..], hints: 1 }
    else => kept.solving = KeptSolving { results: [Outcome.win] + results[1..], hints: 1 }
  }

  expect current.resumed(kept) is none
}
