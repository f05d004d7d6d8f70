import ./samples { game, grid_of, outcomes }

const winner_never_drew = Clue.place_tally(:first, :draw, 0)

fn learned(rows: Str, clues: [Clue]) -> List<Clue> {
  named_premises(grid_of(rows), premise.from_clues(clues))[clues.size..].map(given => given.fact)
}

test "the winner is the only one who may not have drawn" {
  expect learned("d d ? / ? ? / ?", [winner_never_drew])
    == [:placed(3, :first), :tally(3, :draw, 0)]
  expect learned("d ? ? / ? ? / ?", [winner_never_drew]).is_empty()
}

test "neither a level pair nor the winner's opponent won" {
  expect learned("? ? ? / ? ? / ?", [:margin(0, 1, 0), :place_game(2, :first, :win)])
    == [:placed(3, :first), :game(game(2, 3), outcomes("w"))]
}

test "nobody is last who is sure to match someone else" {
  clues: List<Clue> = [:total(0, 2), :place_tally(:last, :win, 1)]
  expect learned("? ? ? / w l / w", clues) == [:placed(0, :last), :tally(0, :win, 1)]
}

test "a place that nobody mentions may have been shared" {
  expect learned("? ? / ?", [:margin(0, 1, 0)]).is_empty()
}
