// A crosstable that holds a set of outcomes for each game.
import ./outcome { Outcome, Outcomes, any_outcome }
import ./tournament { Game, PlayerCount, Tournament, all_games, max_players }

// Each game is stored once, above the diagonal, so its two sides can't disagree.
pub type Grid { pub readonly size: PlayerCount, cells: [[Outcomes; max_players]; max_players] }

pub fn Grid.filled(size: PlayerCount, outcomes: Outcomes) -> Grid {
  Grid { size, cells: [[outcomes; max_players]; max_players] }
}

// A grid in which nothing has been ruled out.
pub fn Grid.blank(size: PlayerCount) -> Grid { Grid.filled(size, any_outcome) }

pub fn Grid.at(self, game: Game) -> Outcomes {
  if game.player < game.opponent {
    @cells[game.player][game.opponent]
  } else {
    @cells[game.opponent][game.player].opposite()
  }
}

pub fn Grid.set(edit self, game: Game, outcomes: Outcomes) {
  claim @size == old @size and @has_same_padding(old self)
  claim @at(game) == outcomes and @at(game.reversed()) == outcomes.opposite()
  claim every other: Game {
    other == game or other == game.reversed() or @at(other) == (old self).at(other)
  }

  if game.player < game.opponent {
    @cells[game.player][game.opponent] = outcomes
  } else {
    @cells[game.opponent][game.player] = outcomes.opposite()
  }
}

pub fn Grid.is_settled(self, game: Game) -> Bool { @at(game).single() is not none }

pub fn Grid.is_complete(self) -> Bool {
  claim result == every game: Game {
    if game.is_among(@size) { @is_settled(game) }
  }

  all_games(@size).all(game => @is_settled(game))
}

// Returns none while a game is open.
pub fn Grid.to_tournament(self) -> Tournament? {
  claim (result is not none) == @is_complete()
  claim if result is some(played) {
    played.size == @size and every game: Game {
      if game.is_among(@size) { @at(game) == Outcomes.only(played.at(game)) }
    }
  }

  var played = Tournament.all_drawn(@size)
  games = all_games(@size)
  for index, game in games {
    invariant every done in games[..index] { @at(done) == Outcomes.only(played.at(done)) }

    played.set(game, try @at(game).single())
  }

  played
}

// Whether the grid has ruled out none of the tournament's results.
pub spec fn Grid.allows(self, played: Tournament) -> Bool {
  played.size == @size and every game: Game { @at(game).has(played.at(game)) }
}

pub fn Grid.agrees_with(self, played: Tournament) -> Bool {
  claim result == @allows(played)

  played.size == @size and all_games(max_players).all(game => @at(game).has(played.at(game)))
}

// Whether the grid has ruled out only what `narrower` has too.
pub spec fn Grid.includes(self, narrower: Grid) -> Bool {
  every game: Game { @at(game).has_all(narrower.at(game)) }
}

// Whether the grid says all that `wider` does, and still leaves every game an outcome.
pub spec fn Grid.refines(self, wider: Grid) -> Bool {
  @size == wider.size and wider.includes(self) and every game: Game { not @at(game).is_empty() }
}

// Whether the game is open, and this is one of the ways that it may have ended.
pub spec fn Grid.is_open_to(self, game: Game, ending: Outcome) -> Bool {
  @at(game).has(ending) and not @is_settled(game)
}

// Whether the cells that no game uses are the same.
pub spec fn Grid.has_same_padding(self, other: Grid) -> Bool {
  every row in 0..max_players {
    every column in 0..=row { @cells[row][column] == other.cells[row][column] }
  }
}

pub proof fn differs_at_a_game(a: Grid, b: Grid) {
  require a.size == b.size, a.has_same_padding(b), every game: Game { a.at(game) == b.at(game) }
  claim a == b

  prove every row in 0..max_players {
    every column in 0..max_players { a.cells[row][column] == b.cells[row][column] }
  } by {
    if row < column {
      prove a.at(Game { player: row, opponent: column })
        == b.at(Game { player: row, opponent: column })
    }
  }
}

// How many outcomes are left in these games.
pub spec fn Grid.doubt(self, games: [Game]) -> Int {
  claim result >= 0

  games.sum(game => @at(game).count())
}

pub proof fn less_doubt(wider: Grid, known: Grid, games: [Game]) {
  require wider.includes(known)
  claim known.doubt(games) <= wider.doubt(games)
  claim if any game in games { known.at(game) != wider.at(game) } {
    known.doubt(games) < wider.doubt(games)
  }

  if not games.is_empty() { less_doubt(wider, known, games[..games.size - 1]) }
}
