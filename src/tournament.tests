import ./samples { tournament_of }

expect [3, 4, 5, 6].map(size => all_games(size).size) == [3, 6, 10, 15]

test "a win is worth two halves, and a draw one" {
  played = tournament_of("w w d / l d / w")
  expect players(4).map(player => played.score(player)) == [5, 1, 4, 2]
  expect Outcome.all.map(ending => played.tally(3, ending)) == [0, 2, 1]
}

test "each game hands out one point" (played: Tournament) {
  expect players(played.size).sum(player => played.score(player)) == played.size * (played.size - 1)
}
