import ./clue { Clue }
import ./samples { grid_of }

// Player 0 has lost twice, and so has at most one point.
fn best(clues: [Clue], side: Side) -> List<Bound> {
  bounds(grid_of("? l l / ? ? / ?"), premise.from_clues(clues), side)
}

fn limits(clues: [Clue], side: Side) -> List<Int> {
  best(clues, side).map(bound => bound.last.halves)
}

test "a row limits its own score, and a total fixes it" {
  expect limits([:total(3, 5)], :at_least) == [0, 0, 2, 5]
  expect limits([:total(3, 5)], :at_most) == [2, 6, 6, 5]
}

test "level players share both limits" {
  expect limits([:margin(0, 2, 0)], :at_least) == [2, 0, 2, 2]
  expect limits([:margin(0, 2, 0)], :at_most) == [2, 6, 2, 6]
}

test "whoever came last is behind everyone" {
  expect limits([:placed(1, :last)], :at_most) == [2, 1, 6, 6]
  expect limits([:placed(1, :last)], :at_least) == [1, 0, 2, 2]
}

test "a limit passes through two remarks, and remembers them" {
  bound = best([:ahead(2, 1), :total(3, 5), :margin(3, 2, 2)], :at_most)[1]
  expect bound.links().map(link => (link.player, link.halves)) == [(3, 5), (2, 3), (1, 2)]
  expect bound.links().filter_map(link => link.given?.source) == [1, 2, 0]
}
