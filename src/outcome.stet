// How one game can end, and sets of such endings.

// Points are counted in halves throughout, so that they're whole numbers.
pub table Outcome | halves: Int {
  win             | 2
  draw            | 1
  loss            | 0
}

// The same game, as the opponent would tell it.
pub fn Outcome.opposite(self) -> Outcome {
  claim result.halves + @halves == 2

  match self {
    :win => :loss
    :draw => :draw
    :loss => :win
  }
}

// The outcomes that a game may still have.
pub data Outcomes { win: Bool = false, draw: Bool = false, loss: Bool = false }

pub const any_outcome = Outcomes { win: true, draw: true, loss: true }

pub fn Outcomes.only(outcome: Outcome) -> Outcomes {
  Outcomes { win: outcome == :win, draw: outcome == :draw, loss: outcome == :loss }
}

pub fn Outcomes.except(outcome: Outcome) -> Outcomes {
  Outcomes { win: outcome != :win, draw: outcome != :draw, loss: outcome != :loss }
}

pub fn Outcomes.has(self, outcome: Outcome) -> Bool {
  match outcome {
    :win => @win
    :draw => @draw
    :loss => @loss
  }
}

pub fn Outcomes.has_all(self, other: Outcomes) -> Bool { @intersection(other) == other }

pub fn Outcomes.is_empty(self) -> Bool { not (@win or @draw or @loss) }

pub spec fn Outcomes.count(self) -> Int {
  (if @win { 1 } else { 0 }) + (if @draw { 1 } else { 0 }) + (if @loss { 1 } else { 0 })
}

// Returns the outcome, if there's exactly one.
pub fn Outcomes.single(self) -> Outcome? {
  match (@win, @draw, @loss) {
    (true, false, false) => :win
    (false, true, false) => :draw
    (false, false, true) => :loss
    else => none
  }
}

pub fn Outcomes.opposite(self) -> Outcomes { Outcomes { win: @loss, draw: @draw, loss: @win } }

pub fn Outcomes.intersection(self, other: Outcomes) -> Outcomes {
  Outcomes { win: @win and other.win, draw: @draw and other.draw, loss: @loss and other.loss }
}

pub fn Outcomes.union(self, other: Outcomes) -> Outcomes {
  Outcomes { win: @win or other.win, draw: @draw or other.draw, loss: @loss or other.loss }
}

test "sets of outcomes agree with their members" (a: Outcomes, b: Outcomes, outcome: Outcome) {
  expect a.union(b).has(outcome) == (a.has(outcome) or b.has(outcome))
  expect a.intersection(b).has(outcome) == (a.has(outcome) and b.has(outcome))
  expect a.opposite().has(outcome.opposite()) == a.has(outcome)
  expect (a.single() == outcome) == (a == Outcomes.only(outcome))
}
