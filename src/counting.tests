import ./samples { game, grid_of, outcomes }
import ./tournament { games_of }

// These tests are about the first of four players.
fn with_row(row: Str) -> Grid { grid_of("{row} / ? ? / ?") }

fn against(opponent: Int, letters: Str) -> Finding {
  Finding { game: game(0, opponent), left: outcomes(letters) }
}

fn found(row: Str, measure: Measure, amount: Int, side: Side? = none) -> List<Finding> {
  Quota { games: games_of(0, 4), measure, amount, side }.findings(with_row(row))
}

test "a total settles the last game" { expect found("w l ?", :points, 3) == [against(3, "d")] }

test "a high total rules out losses" {
  expect found("w ? ?", :points, 5) == [against(2, "wd"), against(3, "wd")]
}

test "a middling total says nothing" { expect found("w ? ?", :points, 4).is_empty() }

test "a limit only presses from its own side" {
  expect found("w l ?", :points, 3, :at_least) == [against(3, "wd")]
  expect found("w l ?", :points, 3, :at_most) == [against(3, "dl")]
}

test "a tally uses pencil marks" {
  expect found("dl ? wd", :games(:win), 2) == [against(2, "w"), against(3, "w")]
  expect found("w ? dl", :games(:win), 1) == [against(2, "dl")]
}

test "a half point needs a draw" {
  expect half_point_finding(with_row("wl wl ?"), games_of(0, 4), 3) == against(3, "d")
  expect half_point_finding(with_row("d wl ?"), games_of(0, 4), 3) == against(3, "wl")
  expect half_point_finding(with_row("wl ? ?"), games_of(0, 4), 3) is none
}
