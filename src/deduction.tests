import ./clue { Clue }
import ./samples { grid_of }

fn deduced(rows: Str, clues: [Clue], allowed: Technique = :pooling) -> Reached {
  deduce(grid_of(rows), premise.from_clues(clues), allowed)
}

fn reached(rows: Str, hardest: Technique) -> Reached { Reached { known: grid_of(rows), hardest } }

test "reading" {
  expect deduced("? ? / ?", [:tally(0, :draw, 0)]) == reached("wl wl / ?", :reading)
}

test "counting, where one step leads to the next" {
  expect deduced("? ? / ?", [:total(1, 1), :total(0, 4)]) == reached("w w / d", :counting)
}

test "half points" {
  expect deduced("wl wl ? / ? ? / ?", [:total(0, 3)]) == reached("wl wl d / ? ? / ?", :half_points)
}

test "comparing" {
  expect deduced("w d / ?", [:margin(0, 2, 0)]) == reached("w d / l", :comparing)
}

test "naming" {
  clues: List<Clue> = [:margin(1, 2, 0), :place_tally(:first, :win, 2)]
  expect deduced("? ? / ?", clues, :naming) == reached("w w / ?", :naming)
}

test "pooling, which is used only if it's allowed" {
  clues: List<Clue> = [:total(0, 5), :total(1, 5)]
  expect deduced("? ? ? / ? ? / ?", clues).known == grid_of("d w w / w w / ?")

  three: List<Clue> = [:total(0, 4), :total(1, 4), :total(2, 4)]
  expect deduced("? ? ? / ? ? / ?", three) == reached("? ? w / ? w / w", :pooling)
  expect deduced("? ? ? / ? ? / ?", three, :naming) == reached("? ? ? / ? ? / ?", :reading)
}

test "the steps don't get ahead of a grid that's kept" {
  premises = premise.from_clues([:total(1, 1), :total(0, 4)])
  expect deduce(grid_of("? ? / ?"), premises, :counting, grid_of("? w / d")).known
    == grid_of("? w / dl")
}
