import random
import ./grade { Grade }
import ./hint
import ./inventor
import ./pupils { jot, scribble, without_underlined }

test "every underlined part has grounds within its puzzle's grade, with no clue to spare" {
  set_time_limit(120s)
  var rng = random.new(each(0..6))
  problem = inventor.invent(each(Grade.all), edit rng)
  var paper = Sheet.new(problem.legible)
  if each(false, true) { scribble(edit paper, edit rng) }
  while hint.next(problem, paper) is some(found) {
    shown = without_underlined(paper, found).possible()
    for game in all_games(shown.size).filter(game => shown.at(game) != found.basis.at(game)) {
      named = find(found.basis, paper, problem.clues, game).premises
      technique = problem.hardest.and_easier().first_where(kind => {
        deduce(shown, named, kind, found.basis).known.at(game) == found.basis.at(game)
      }) else panic("the clues aren't enough")

      for spare in named {
        fewer = named.filter(other => other != spare)
        expect deduce(shown, fewer, technique, found.basis).known.at(game) == shown.at(game)
      }
    }

    for finding in found.findings { jot(edit paper, finding, edit rng) }
  }
}
