import ./samples { game, outcomes, tournament_of }

// The scores are 2½, ½, 2 and 1.
fn holds(said: Clue) -> Bool { said.is_true_of(tournament_of("w w d / l d / w")) }

expect holds(:total(0, 5)) and not holds(:total(0, 4))
expect holds(:game(game(3, 0), outcomes("wd"))) and not holds(:game(game(1, 0), outcomes("wd")))
expect holds(:tally(2, :win, 2)) and not holds(:tally(2, :win, 1))
expect holds(:draws(2)) and not holds(:draws(4))
expect holds(:margin(2, 3, 2)) and not holds(:margin(3, 2, 2))
expect holds(:ahead(3, 1)) and not holds(:ahead(1, 3))
expect holds(:placed(0, :first)) and holds(:placed(1, :last)) and not holds(:placed(2, :first))
expect holds(:place_tally(:first, :loss, 0)) and not holds(:place_tally(:first, :draw, 0))
expect holds(:place_game(2, :last, :win)) and not holds(:place_game(2, :first, :win))

test "the winner didn't play the winner" {
  expect not holds(:place_game(0, :first, each(Outcome.all)))
}

test "a shared place is nobody's" {
  played = tournament_of("d w / w")
  expect holder(played, :first) is none and holder(played, :last) == 2
  expect not Clue.place_tally(:first, :loss, 0).is_true_of(played)
  expect Clue.margin(0, 1, 0).is_true_of(played) and not Clue.ahead(0, 1).is_true_of(played)
}
