// A finished tournament, in which everyone played everyone else once.
import ./outcome { Outcome }

// The largest table that fits beside a hint on a terminal of 80 by 24.
pub const max_players = 6

pub type PlayerCount = Int where 3 <= it <= max_players

// A player's row in the table.
pub type Player = Int where 0 <= it < max_players

// One game, as `player` would tell it.
pub data Game { player: Player, opponent: Player } where player != opponent

// Returns none for a player and themselves.
pub fn Game.between(player: Player, opponent: Player) -> Game? {
  if player == opponent { none } else { Game { player, opponent } }
}

pub fn Game.reversed(self) -> Game { Game { player: @opponent, opponent: @player } }

// Whether it's the same game, told from either side.
pub spec fn Game.is_same_as(self, other: Game) -> Bool { self == other or self == other.reversed() }

// Whether the game is part of a tournament of this size.
pub fn Game.is_among(self, size: PlayerCount) -> Bool { @player < size and @opponent < size }

const seats: [Player; max_players] = [0, 1, 2, 3, 4, 5]

pub fn players(size: PlayerCount) -> [Player] {
  claim result.size == size and every i in 0..size { result[i] == i }

  seats[..size]
}

pub fn games_of(player: Player, size: PlayerCount) -> List<Game> {
  claim every game: Game {
    result.has(game) == (game.player == player and game.opponent < size)
  }

  players(size).filter_map(opponent => Game.between(player, opponent))
}

// Lists each game once, from the side of the player who is higher in the table.
pub fn all_games(size: PlayerCount) -> List<Game> {
  claim every game in result { game.player < game.opponent < size }
  claim every game: Game {
    if game.is_among(size) { result.has(game) or result.has(game.reversed()) }
  }

  var games = List<Game>()
  for player in 0..size {
    invariant every game: Game {
      if game.player < player and game.player < game.opponent < size { games.has(game) }
    }

    for opponent in player + 1..size { games.push(Game { player, opponent }) }
  }

  games
}

// Something that can be added up over games.
pub type Measure = points | games(Outcome)

pub fn Measure.value(self, outcome: Outcome) -> Int {
  claim 0 <= result <= 2

  match self {
    :points => outcome.halves
    :games(counted) => if outcome == counted { 1 } else { 0 }
  }
}

// Each game is stored once, above the diagonal, so its two sides can't disagree.
pub type Tournament {
  pub readonly size: PlayerCount,
  outcomes: [[Outcome; max_players]; max_players],
}

pub fn Tournament.all_drawn(size: PlayerCount) -> Tournament {
  Tournament { size, outcomes: [[:draw; max_players]; max_players] }
}

pub fn Tournament.at(self, game: Game) -> Outcome {
  if game.player < game.opponent {
    @outcomes[game.player][game.opponent]
  } else {
    @outcomes[game.opponent][game.player].opposite()
  }
}

pub fn Tournament.set(edit self, game: Game, outcome: Outcome) {
  claim @at(game) == outcome and @at(game.reversed()) == outcome.opposite()

  if game.player < game.opponent {
    @outcomes[game.player][game.opponent] = outcome
  } else {
    @outcomes[game.opponent][game.player] = outcome.opposite()
  }
}

pub spec fn Tournament.has_same_results(self, other: Tournament) -> Bool {
  other.size == @size and every game: Game {
    if game.is_among(@size) { @at(game) == other.at(game) }
  }
}

pub fn Tournament.sum(self, games: [Game], measure: Measure) -> Int {
  games.sum(game => measure.value(@at(game)))
}

pub proof fn same_sums(a: Tournament, b: Tournament, games: [Game], measure: Measure) {
  require a.has_same_results(b), every game in games { game.is_among(a.size) }
  claim a.sum(games, measure) == b.sum(games, measure)

  prove every game in games { a.at(game) == b.at(game) }

  if not games.is_empty() { same_sums(a, b, games[..games.size - 1], measure) }
}

// A player's points, in halves.
pub fn Tournament.score(self, player: Player) -> Int { @sum(games_of(player, @size), :points) }

// How many of a player's games ended this way.
pub fn Tournament.tally(self, player: Player, outcome: Outcome) -> Int {
  @sum(games_of(player, @size), :games(outcome))
}
