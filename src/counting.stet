// The arithmetic behind every deduction: some games have to add up to a target, which rules out
// some of their outcomes.
import ./clue { Clue }
import ./grid { Grid }
import ./outcome { Outcome, Outcomes }
import ./tournament { Game, Measure, PlayerCount, Tournament, all_games, games_of }

pub type Side = at_least | at_most

pub fn Side.admits(self, limit: Int, value: Int) -> Bool {
  match self {
    :at_least => value >= limit
    :at_most => value <= limit
  }
}

// Says that the games add up to `amount`: exactly, unless there's a side.
pub data Quota { games: List<Game>, measure: Measure, amount: Int, side: Side? = none }

pub spec fn Quota.is_true_of(self, played: Tournament) -> Bool {
  sum = played.sum(@games, @measure)
  (@side == :at_most or sum >= @amount) and (@side == :at_least or sum <= @amount)
}

// Returns none if the clue isn't a sum over known games.
pub fn quota_in(fact: Clue, size: PlayerCount) -> Quota? {
  claim every played: Tournament {
    if played.size == size and fact.is_true_of(played) and result is some(quota) {
      quota.is_true_of(played)
    }
  }

  match fact {
    :total(player, amount) => Quota { games: games_of(player, size), measure: :points, amount }
    :tally(player, ending, amount) => Quota {
      games: games_of(player, size),
      measure: :games(ending),
      amount,
    }
    :draws(amount) => Quota { games: all_games(size), measure: :games(:draw), amount }
    else => none
  }
}

// Says that a game had one of these outcomes.
pub data Finding { game: Game, left: Outcomes }

pub spec fn all_true(findings: [Finding], played: Tournament) -> Bool {
  every finding in findings { finding.left.has(played.at(finding.game)) }
}

// Returns none if the grid already says as much.
pub fn narrowed(known: Grid, game: Game, possible: Outcomes) -> Finding? {
  left = known.at(game).intersection(possible)
  if left == known.at(game) { none } else { Finding { game, left } }
}

// The least or the most that one game can add.
fn game_limit(possible: Outcomes, measure: Measure, side: Side) -> Int {
  claim 0 <= result <= 2
  claim every ending: Outcome {
    if possible.has(ending) { side.admits(result, measure.value(ending)) }
  }

  match (measure, side) {
    (:points, :at_least) => if possible.loss { 0 } else if possible.draw { 1 } else { 2 }
    (:points, :at_most) => if possible.win { 2 } else if possible.draw { 1 } else { 0 }
    (:games(counted), :at_least) => if possible.single() == counted { 1 } else { 0 }
    (:games(counted), :at_most) => if possible.has(counted) { 1 } else { 0 }
  }
}

// The least or the most that the games can add up to.
pub fn limit(known: Grid, games: [Game], measure: Measure, side: Side) -> Int {
  claim every played: Tournament {
    if known.allows(played) { side.admits(result, played.sum(games, measure)) }
  }

  games.sum(game => game_limit(known.at(game), measure, side))
}

// Whether some sum from `least` to `most` would meet the quota.
fn Quota.is_within(self, least: Int, most: Int) -> Bool {
  (@side == :at_most or most >= @amount) and (@side == :at_least or least <= @amount)
}

pub fn Quota.is_in_reach(self, known: Grid) -> Bool {
  claim every played: Tournament {
    if known.allows(played) and @is_true_of(played) { result }
  }

  @is_within(limit(known, @games, @measure, :at_least), limit(known, @games, @measure, :at_most))
}

// The limit of the games' sum, if the one at `index` ended this way.
fn Quota.limit_if(self, known: Grid, index: Size, ending: Outcome, side: Side) -> Int {
  require index < @games.size
  claim every played: Tournament {
    if known.allows(played) and played.at(@games[index]) == ending {
      side.admits(result, played.sum(@games, @measure))
    }
  }

  limit(known, @games[..index], @measure, side)
    + @measure.value(ending)
    + limit(known, @games[index + 1..], @measure, side)
}

fn Quota.permits(self, known: Grid, index: Size, ending: Outcome) -> Bool {
  require index < @games.size
  claim every played: Tournament {
    if known.allows(played) and @is_true_of(played) and played.at(@games[index]) == ending {
      result
    }
  }

  @is_within(@limit_if(known, index, ending, :at_least), @limit_if(known, index, ending, :at_most))
}

// Rules out each outcome that would put the quota out of reach.
pub fn Quota.findings(self, known: Grid) -> List<Finding> {
  claim every played: Tournament {
    if known.allows(played) and @is_true_of(played) { all_true(result, played) }
  }

  var found = List<Finding>()
  for index, game in @games {
    if known.is_settled(game) { continue }
    possible = Outcomes {
      win: @permits(known, index, :win),
      draw: @permits(known, index, :draw),
      loss: @permits(known, index, :loss),
    }

    if narrowed(known, game, possible) is some(finding) { found.push(finding) }
  }

  found
}

// A score ends in a half just if it has an odd number of draws. So if there's only one game that
// may or may not be drawn, the score decides it.
pub fn half_point_finding(known: Grid, games: [Game], halves: Int) -> Finding? {
  claim every played: Tournament {
    if known.allows(played) and played.sum(games, :points) == halves and result is some(finding) {
      finding.left.has(played.at(finding.game))
    }
  }

  prove every played: Tournament {
    played.sum(games, :points)
      == 2 * played.sum(games, :games(:win)) + played.sum(games, :games(:draw))
  }

  sure_draws = limit(known, games, :games(:draw), :at_least)
  if limit(known, games, :games(:draw), :at_most) != sure_draws + 1 { return none }
  draws = if (halves - sure_draws) % 2 == 0 { sure_draws } else { sure_draws + 1 }
  Quota { games, measure: :games(:draw), amount: draws }.findings(known).first()
}
