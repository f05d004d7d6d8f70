import ./samples { game, outcomes }

expect [0, 1, 2, 5].map(score) == ["0", "½", "1", "2½"]
expect series(["a"]) == "a" and series(["a", "b", "c"], "or") == "a, b or c"

fn heard(said: Clue) -> Text? {
  remark(said, [:ani, :davit, :elen]).map(found => "{found.speaker}: {found.words}")
}

test "each remark says what its clue means" {
  expect heard(:total(0, 3)) is none
  expect heard(:game(game(2, 0), outcomes("wd"))) == "Elen: I didn't lose to Ani."
  expect heard(:game(game(0, 1), outcomes("dl"))) == "Ani: I didn't beat Davit."
  expect heard(:game(game(0, 1), outcomes("wl"))) == "Ani: I didn't draw with Davit."
  expect heard(:tally(1, :loss, 0)) == "Davit: I never lost."
  expect heard(:tally(1, :win, 2)) == "Davit: I won exactly 2 games."
  expect heard(:draws(0)) == "Someone: There were no draws in the whole tournament."
  expect heard(:draws(1)) == "Someone: Exactly 1 game was drawn in the whole tournament."
  expect heard(:margin(0, 2, 0)) == "Ani: My friend Elen and I finished level."
  expect heard(:margin(2, 1, 1)) == "Elen: I finished exactly half a point ahead of Davit."
  expect heard(:ahead(1, 0)) == "Davit: I finished ahead of Ani."
  expect heard(:placed(0, :first)) == "Ani: I won the tournament, ahead of everyone!"
  expect heard(:placed(0, :last)) == "Ani: I came last, behind everyone."
  expect heard(:place_tally(:first, :draw, 0)) == "Someone: The winner never drew."
  expect heard(:place_game(1, :first, :win)) == "Davit: I beat the winner."
  expect heard(:place_game(1, :first, :draw)) == "Davit: I drew with the winner."
  expect heard(:place_game(1, :last, :loss)) == "Davit: I lost to the one who came last."
}
