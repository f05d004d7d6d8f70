import ./samples { game, grid_of, outcomes }

test "an entry is written for the opponent too, and rubbed out from either side" {
  var paper = Sheet.new(grid_of("? ? / d"))
  paper.write(game(1, 0), :ink(:win))
  paper.write(game(0, 2), :pencil(outcomes("wd")))
  expect paper.at(game(0, 1)) == :ink(:loss) and paper.at(game(2, 0)) == :pencil(outcomes("dl"))
  expect paper.possible() == grid_of("l wd / d")
  paper.write(game(0, 1), :blank)
  expect paper.at(game(1, 0)) == :blank
}

test "a legible result can't be changed" {
  var paper = Sheet.new(grid_of("? ? / d"))
  paper.write(game(2, 1), each(Entry.blank, Entry.ink(:win), Entry.pencil(outcomes("wl"))))
  expect paper == Sheet.new(grid_of("? ? / d"))
}

test "a pencil mark goes on and off" {
  expect Entry.blank.toggled(:win).toggled(:loss) == :pencil(outcomes("wl"))
  expect Entry.blank.toggled(:draw).toggled(:draw) == :blank
  expect Entry.ink(:win).toggled(:draw) == :pencil(outcomes("d"))
}
