// The sheet that the pupil writes on, in pen and in pencil.
import ./grid { Grid }
import ./outcome { Outcome, Outcomes, any_outcome }
import ./tournament { Game, Tournament, all_games, max_players }

// Pencil marks are the outcomes that the pupil thinks are still possible.
pub type Entry = blank | pencil(Outcomes) | ink(Outcome)

// The entry for these marks, which is blank if there are none.
pub fn Entry.marked(marks: Outcomes) -> Entry {
  if marks.is_empty() { :blank } else { :pencil(marks) }
}

// Adds or removes one pencil mark. Over ink, it starts again.
pub fn Entry.toggled(self, ending: Outcome) -> Entry {
  mark = Outcomes.only(ending)
  :pencil(marks) = self else return :pencil(mark)
  Entry.marked(Outcomes {
    win: marks.win != mark.win,
    draw: marks.draw != mark.draw,
    loss: marks.loss != mark.loss,
  })
}

// No pencil marks at all is a blank, and is never written as marks.
pub fn Entry.is_writable(self) -> Bool { self != :pencil(Outcomes {}) }

// The outcomes that the entry doesn't rule out.
pub fn Entry.possible(self) -> Outcomes {
  match self {
    :blank => any_outcome
    :pencil(marks) => marks
    :ink(ending) => Outcomes.only(ending)
  }
}

pub type Sheet { pub readonly legible: Grid, ink: Grid, pencil: Grid }
  // What was legible from the start stays as it was.
  claim every game: Game {
    if @legible.is_settled(game) { @ink.at(game) == @legible.at(game) }
  }

pub fn Sheet.new(legible: Grid) -> Sheet {
  Sheet { legible, ink: legible, pencil: Grid.filled(legible.size, Outcomes {}) }
}

pub fn Sheet.at(self, game: Game) -> Entry {
  if @ink.at(game).single() is some(ending) { :ink(ending) } else { Entry.marked(@pencil.at(game)) }
}

// Whether every result is in ink, right or wrong.
pub spec fn Sheet.is_full(self) -> Bool {
  every game: Game {
    if game.is_among(@legible.size) { @at(game) is :ink(_) }
  }
}

// Whether the sheet has all of this tournament's results, in ink.
pub spec fn Sheet.shows(self, played: Tournament) -> Bool {
  played.size == @legible.size and every game: Game {
    if game.is_among(played.size) { @at(game) == :ink(played.at(game)) }
  }
}

// On any sheet, the opponent's cell shows the other side of the same entry.
pub proof fn opponents_agree(paper: Sheet, game: Game) {
  claim match (paper.at(game), paper.at(game.reversed())) {
    (:blank, :blank) => true
    (:ink(own), :ink(other)) => own.halves + other.halves == 2
    (:pencil(own), :pencil(other)) =>
      own.win == other.loss and own.draw == other.draw and own.loss == other.win
    else => false
  }
}

pub spec fn Sheet.accepts(self, game: Game, entry: Entry) -> Bool {
  not @legible.is_settled(game) and entry != :pencil(Outcomes {})
}

// Does nothing to a result that was legible from the start.
pub fn Sheet.write(edit self, game: Game, entry: Entry) {
  claim @legible == old @legible
  claim if @accepts(game, entry) { @at(game) == entry }
  claim every other: Game {
    other == game or other == game.reversed() or @at(other) == (old self).at(other)
  }

  if @legible.is_settled(game) { return }
  @ink.set(game, if entry is :ink(ending) { Outcomes.only(ending) } else { any_outcome })
  @pencil.set(game, if entry is :pencil(marks) { marks } else { Outcomes {} })
}

// What the sheet leaves possible, whether or not it's right.
pub fn Sheet.possible(self) -> Grid {
  claim result.size == @legible.size
  claim every game: Game { result.at(game) == @at(game).possible() }

  var found = Grid.blank(@legible.size)
  games = all_games(max_players)
  for index, game in games {
    invariant every done in games[..index] { found.at(done) == @at(done).possible() }

    found.set(game, @at(game).possible())
  }

  found
}
