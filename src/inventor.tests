import ./deduction { Technique, deduce }
import ./premise
import ./samples { completions }

fn invented(level: Grade, seed: Int) -> Puzzle {
  var rng = random.new(seed)
  invent(level, edit rng)
}

fn can_finish(made: Puzzle, clues: [Clue], allowed: Technique) -> Bool {
  deduce(made.legible, premise.from_clues(clues), allowed).known.is_complete()
}

test "a puzzle needs its grade's reasoning, and none harder" {
  level = each(Grade.all)
  made = invented(level, each(0..10))
  for allowed in Technique.all {
    expect can_finish(made, made.clues, allowed) == (Int(allowed) >= Int(level.technique))
  }
}

test "most results are smudged, and every remark is needed" {
  level = each(Grade.all)
  made = invented(level, each(0..10))
  games = all_games(level.size)
  expect 4 * games.count(game => made.legible.is_settled(game)) < games.size
  expect 2 <= made.clues.count(said => said is not :total(_, _)) <= 6
  for remark in made.clues[..made.clues.size - level.totals] {
    expect remark is not :total(_, _)
    expect not can_finish(made, made.clues.filter(other => other != remark), level.technique)
  }
}

test "trying every way to fill in the sheet finds exactly one answer" {
  level = each(Grade.all)
  made = invented(level, each(0..if level is :queen { 1 } else { 8 }))
  expect completions(made.legible).count(played => made.clues.all(said => said.is_true_of(played)))
    == 1
}
