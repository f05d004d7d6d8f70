import ./samples { grid_of, tournament_of }

fn made(clues: [Clue], allowed: Technique) -> Puzzle? {
  Puzzle.of(tournament_of("w d / l"), grid_of("w d / ?"), clues, allowed)
}

test "a puzzle is graded by what it needs, and not by what's allowed" {
  expect made([:total(1, 0)], :pooling)?.hardest == :counting
  expect made([:margin(0, 2, 0)], :pooling)?.hardest == :comparing
}

test "clues that leave two answers make no puzzle" { expect made([:ahead(2, 1)], :pooling) is none }

test "nor do clues that need harder steps" { expect made([:margin(0, 2, 0)], :counting) is none }
