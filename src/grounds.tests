import ./grade { Grade }
import ./pupils { Pupil, without_underlined }

test "every underlined part has grounds within its puzzle's grade, with no clue to spare" {
  set_time_limit(120s)
  var pupil = Pupil.new(each(Grade.all), each(0..6))
  pupil.begin(is_scribbled: each(false, true))
  while pupil.next_hint() is some(found) {
    shown = without_underlined(pupil.paper, found).possible()
    for game in pupil.games().filter(game => shown.at(game) != found.basis.at(game)) {
      named = find(found.basis, pupil.paper, pupil.problem.clues, game).premises
      technique = pupil.problem.hardest.and_easier().first_where(kind => {
        deduce(shown, named, kind, found.basis).known.at(game) == found.basis.at(game)
      }) else panic("the clues aren't enough")

      for spare in named {
        fewer = named.filter(other => other != spare)
        expect deduce(shown, fewer, technique, found.basis).known.at(game) == shown.at(game)
      }
    }

    pupil.jot(found.findings)
  }
}
