import ./counting { Finding }
import ./grid { Grid }
import ./premise
import ./samples { game, outcomes }

expect pools(comparing.bounds(Grid.blank(6), [], :at_most), :at_most, 6).size == 15 + 20

test "two totals together settle games that neither does alone" {
  known = Grid.blank(4)
  limits = comparing.bounds(known, premise.from_clues([:total(0, 5), :total(1, 5)]), :at_least)
  quota = pool([0, 1], limits, :at_least, 4).quota
  outside = [game(0, 2), game(0, 3), game(1, 2), game(1, 3)]
  expect quota.games == outside and quota.amount == 8
  expect quota.findings(known) == outside.map(won => Finding { game: won, left: outcomes("w") })
}
