// What's kept of a round, and the checks on kept progress that's brought back.
part of round

import ./outcome { any_outcome }
import ./progress { KeptSolving, Progress }

// Whether the sheet has changed, or a hint has been opened, since the last call.
pub fn Round.take_new_work(edit self) -> Bool { replace(edit @has_new_work, false) }

pub fn Round.progress(self) -> Progress {
  games = all_games(@level.size)
  Progress {
    moves: @history.map(changes => changes.map(change => (change.game, change.after))),
    conclusions: @conclusions_given.map(given => {
      games.map(game => (game, given.at(game))).filter(((_, left)) => left != any_outcome)
    }),
    solving: @first_solving.map(first => KeptSolving {
      results: games.map(game => first.played.at(game)),
      hints: first.hints,
    }),
  }
}

fn Round.is_smudged(self, game: Game) -> Bool {
  game.is_among(@level.size) and not @problem.legible.is_settled(game)
}

// Returns none unless these results are the puzzle's answer.
fn Round.answer_from(self, results: [Outcome]) -> Tournament? {
  claim if result is some(played) { is_answer(played, @problem.legible, @problem.clues) }

  games = all_games(@level.size)
  if results.size != games.size { return none }
  var played = Tournament.all_drawn(@level.size)
  for index, game in games { played.set(game, results[index]) }
  fits =
    @problem.legible.agrees_with(played) and @problem.clues.all(said => said.is_true_of(played))
  if fits { played } else { none }
}

// The same puzzle, opened again with this progress in place of its own. Returns none if the
// progress breaks a rule of the sheet.
pub fn Round.resumed(self, kept: Progress) -> Round? {
  claim if result is some(opened) {
    identical(opened.problem, @problem)
      and opened.hints_used() == kept.conclusions.size
      and opened.first_solving?.hints == kept.solving?.hints
  }

  // Only smudged games of this tournament are written on.
  claim if result is not none {
    every move in kept.moves {
      every (game, _) in move { @is_smudged(game) }
    }
  }

  var found = Round.fresh(@level, @number, @problem, @children)
  for move in kept.moves {
    if not move.all(((game, entry)) => @is_smudged(game) and entry.is_writable()) { return none }
    found.write(move)
  }

  for findings in kept.conclusions {
    if findings.is_empty() or not findings.all(((game, _)) => @is_smudged(game)) { return none }
    var given = Grid.blank(@level.size)
    for (game, left) in findings { given.set(game, left) }
    if found.conclusions_given.has(given) { return none }
    found.conclusions_given.push(given)
  }

  if kept.solving is some(first) {
    if first.hints > found.hints_used() { return none }
    found.first_solving = Solving { played: try @answer_from(first.results), hints: first.hints }
  } else if found.first_solving is not none {
    return none
  }

  found.has_new_work = false
  found
}

// This sheet, with the hints and any solving of another sheet of the same puzzle on its record.
pub fn Round.credited_with(self, other: Round) -> Round {
  require other.problem.legible == @problem.legible, other.problem.clues == @problem.clues
  claim result.paper == @paper and result.history == @history
  claim result.first_solving == (@first_solving else other.first_solving)
  claim every given: Grid {
    result.conclusions_given.has(given)
      == (@conclusions_given.has(given) or other.conclusions_given.has(given))
  }

  var conclusions_given = copy @conclusions_given
  for given in other.conclusions_given { conclusions_given.push_unique(given) }
  Round { ..copy self, conclusions_given, first_solving: @first_solving else other.first_solving }
}

pub proof fn coming_back_keeps_the_counts(left: Round, fresh: Round) {
  claim if fresh.resumed(left.progress()) is some(opened) {
    opened.hints_used() == left.hints_used()
      and opened.first_solving?.hints == left.first_solving?.hints
  }
}
