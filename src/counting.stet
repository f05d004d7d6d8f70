// The arithmetic behind every deduction: some games have to add up to a target, which rules out
// some of their outcomes.
import ./clue { Clue }
import ./grid { Grid }
import ./outcome { Outcome, Outcomes }
import ./tournament { Game, Measure, PlayerCount, Tournament, all_games, games_of }

pub type Side = at_least | at_most

pub fn Side.admits(self, limit: Int, value: Int) -> Bool {
  match self {
    :at_least => value >= limit
    :at_most => value <= limit
  }
}

// Says that the games add up to `amount`: exactly, unless there's a side.
pub data Quota { games: List<Game>, measure: Measure, amount: Int, side: Side? = none }

pub spec fn Quota.is_true_of(self, played: Tournament) -> Bool {
  sum = played.sum(@games, @measure)
  (@side == :at_most or sum >= @amount) and (@side == :at_least or sum <= @amount)
}

// Returns none if the clue isn't a sum over known games.
pub fn quota_in(fact: Clue, size: PlayerCount) -> Quota? {
  claim never panics
  claim every played: Tournament {
    if played.size == size and fact.is_true_of(played) and result is some(quota) {
      quota.is_true_of(played)
    }
  }

  match fact {
    :total(player, amount) => Quota { games: games_of(player, size), measure: :points, amount }
    :tally(player, ending, amount) => Quota {
      games: games_of(player, size),
      measure: :games(ending),
      amount,
    }
    :draws(amount) => Quota { games: all_games(size), measure: :games(:draw), amount }
    else => none
  }
}

// Says that a game had one of these outcomes.
pub data Finding { game: Game, left: Outcomes }

// The same finding, turned round if it tells of this game from the other side.
pub fn Finding.from_side_of(self, game: Game) -> Finding {
  if @game == game.reversed() { Finding { game, left: @left.opposite() } } else { self }
}

pub spec fn all_true(findings: [Finding], played: Tournament) -> Bool {
  every finding in findings { finding.left.has(played.at(finding.game)) }
}

// Whether the finding says all that the grid does about its game, and more.
pub spec fn Finding.narrows(self, known: Grid) -> Bool {
  known.at(@game).has_all(@left) and @left != known.at(@game)
}

pub spec fn rule_out(findings: [Finding], game: Game, ending: Outcome) -> Bool {
  any finding in findings { finding.game == game and not finding.left.has(ending) }
}

// Returns none if the grid already says as much.
pub fn narrowed(known: Grid, game: Game, possible: Outcomes) -> Finding? {
  left = known.at(game).intersection(possible)
  if left == known.at(game) { none } else { Finding { game, left } }
}

// The least or the most that one game can add.
fn game_limit(possible: Outcomes, measure: Measure, side: Side) -> Int {
  claim 0 <= result <= 2
  claim every ending: Outcome {
    if possible.has(ending) { side.admits(result, measure.value(ending)) }
  }

  match (measure, side) {
    (:points, :at_least) => if possible.loss { 0 } else if possible.draw { 1 } else { 2 }
    (:points, :at_most) => if possible.win { 2 } else if possible.draw { 1 } else { 0 }
    (:games(counted), :at_least) => if possible.single() == counted { 1 } else { 0 }
    (:games(counted), :at_most) => if possible.has(counted) { 1 } else { 0 }
  }
}

// The least or the most that the games can add up to.
pub fn limit(known: Grid, games: [Game], measure: Measure, side: Side) -> Int {
  claim every played: Tournament {
    if known.allows(played) { side.admits(result, played.sum(games, measure)) }
  }

  games.sum(game => game_limit(known.at(game), measure, side))
}

// The same, if one of the games ended this way.
pub spec fn limit_given(
  known: Grid,
  games: [Game],
  measure: Measure,
  side: Side,
  game: Game,
  ending: Outcome,
) -> Int {
  limit(known, games, measure, side)
    - game_limit(known.at(game), measure, side)
    + measure.value(ending)
}

// Whether the games couldn't add up to at least `amount`, or at most, if this one ended this way.
pub spec fn would_miss(
  known: Grid,
  games: [Game],
  measure: Measure,
  side: Side,
  amount: Int,
  game: Game,
  ending: Outcome,
) -> Bool {
  games.has(game) and match side {
    :at_least => limit_given(known, games, measure, :at_most, game, ending) < amount
    :at_most => limit_given(known, games, measure, :at_least, game, ending) > amount
  }
}

pub spec fn Quota.excludes(self, known: Grid, game: Game, ending: Outcome) -> Bool {
  (@side != :at_most and would_miss(known, @games, @measure, :at_least, @amount, game, ending))
    or (@side != :at_least and would_miss(known, @games, @measure, :at_most, @amount, game, ending))
}

// Whether some sum from `least` to `most` would meet the quota.
fn Quota.is_within(self, least: Int, most: Int) -> Bool {
  (@side == :at_most or most >= @amount) and (@side == :at_least or least <= @amount)
}

pub fn Quota.is_in_reach(self, known: Grid) -> Bool {
  claim every played: Tournament {
    if known.allows(played) and @is_true_of(played) { result }
  }

  @is_within(limit(known, @games, @measure, :at_least), limit(known, @games, @measure, :at_most))
}

// The limit of the games' sum, if the one at `index` ended this way.
fn Quota.limit_if(self, known: Grid, index: Size, ending: Outcome, side: Side) -> Int {
  require index < @games.size
  claim result == limit_given(known, @games, @measure, side, @games[index], ending)
  claim every played: Tournament {
    if known.allows(played) and played.at(@games[index]) == ending {
      side.admits(result, played.sum(@games, @measure))
    }
  }

  limit(known, @games[..index], @measure, side)
    + @measure.value(ending)
    + limit(known, @games[index + 1..], @measure, side)
}

fn Quota.permits(self, known: Grid, index: Size, ending: Outcome) -> Bool {
  require index < @games.size
  claim result == not @excludes(known, @games[index], ending)
  claim every played: Tournament {
    if known.allows(played) and @is_true_of(played) and played.at(@games[index]) == ending {
      result
    }
  }

  @is_within(@limit_if(known, index, ending, :at_least), @limit_if(known, index, ending, :at_most))
}

// Rules out each outcome that would put the quota out of reach.
pub fn Quota.findings(self, known: Grid) -> List<Finding> {
  claim every played: Tournament {
    if known.allows(played) and @is_true_of(played) { all_true(result, played) }
  }

  claim every finding in result {
    finding.narrows(known) and not known.is_settled(finding.game) and every ending: Outcome {
      finding.left.has(ending)
        == (known.at(finding.game).has(ending) and not @excludes(known, finding.game, ending))
    }
  }

  claim every game: Game {
    every ending: Outcome {
      if known.is_open_to(game, ending) and @excludes(known, game, ending) {
        rule_out(result, game, ending)
      }
    }
  }

  var found = List<Finding>()
  for index, game in @games {
    invariant every done in @games[..index] {
      every ending: Outcome {
        if known.is_open_to(done, ending) and @excludes(known, done, ending) {
          rule_out(found, done, ending)
        }
      }
    }

    if known.is_settled(game) { continue }
    possible = Outcomes {
      win: @permits(known, index, :win),
      draw: @permits(known, index, :draw),
      loss: @permits(known, index, :loss),
    }

    if narrowed(known, game, possible) is some(finding) { found.push(finding) }
  }

  found
}

// Whether the other games' draws are all known, and this outcome would give the score a half that
// it doesn't have, or take away one that it has.
pub spec fn spoils_half(
  known: Grid,
  games: [Game],
  halves: Int,
  game: Game,
  ending: Outcome,
) -> Bool {
  draws = limit_given(known, games, :games(:draw), :at_least, game, ending)
  games.has(game)
    and draws == limit_given(known, games, :games(:draw), :at_most, game, ending)
    and (halves - draws) % 2 != 0
}

// Whether it's still in doubt if the game was drawn.
spec fn may_be_drawn(known: Grid, game: Game) -> Bool {
  known.at(game).draw and not known.is_settled(game)
}

// A score ends in a half just if it has an odd number of draws. So if there's only one game that
// may or may not be drawn, the score decides it.
pub fn half_point_finding(known: Grid, games: [Game], halves: Int) -> Finding? {
  claim every played: Tournament {
    if known.allows(played) and played.sum(games, :points) == halves and result is some(finding) {
      finding.left.has(played.at(finding.game))
    }
  }

  claim if result is some(finding) {
    finding.narrows(known) and every ending: Outcome {
      if known.at(finding.game).has(ending) and not finding.left.has(ending) {
        spoils_half(known, games, halves, finding.game, ending)
      }
    }
  }

  claim every played: Tournament {
    every game: Game {
      every ending: Outcome {
        if known.allows(played)
            and played.sum(games, :points) == halves
            and known.is_open_to(game, ending)
            and spoils_half(known, games, halves, game, ending) {
          result is some(finding) and finding.game == game and not finding.left.has(ending)
        }
      }
    }
  }

  prove every played: Tournament {
    played.sum(games, :points)
      == 2 * played.sum(games, :games(:win)) + played.sum(games, :games(:draw))
  }

  sure_draws = limit(known, games, :games(:draw), :at_least)
  if limit(known, games, :games(:draw), :at_most) != sure_draws + 1 { return none }
  prove every one in games {
    every other in games {
      one == other or not (may_be_drawn(known, one) and may_be_drawn(known, other))
    }
  }

  draws = if (halves - sure_draws) % 2 == 0 { sure_draws } else { sure_draws + 1 }
  Quota { games, measure: :games(:draw), amount: draws }.findings(known).first()
}

// The limits of a sum only close in as more is known.
pub proof fn limits_close_in(wider: Grid, known: Grid, games: [Game], measure: Measure) {
  require known.refines(wider)
  claim limit(wider, games, measure, :at_least) <= limit(known, games, measure, :at_least)
  claim limit(known, games, measure, :at_least) <= limit(known, games, measure, :at_most)
  claim limit(known, games, measure, :at_most) <= limit(wider, games, measure, :at_most)

  if games.last() is some(game) {
    limits_close_in(wider, known, games[..games.size - 1], measure)
    prove wider.at(game).has_all(known.at(game)) and not known.at(game).is_empty()
  }
}

pub proof fn given_limits_close_in(
  wider: Grid,
  known: Grid,
  games: [Game],
  measure: Measure,
  game: Game,
  ending: Outcome,
) {
  require known.refines(wider), games.has(game)
  claim limit_given(wider, games, measure, :at_least, game, ending)
    <= limit_given(known, games, measure, :at_least, game, ending)
  claim limit_given(known, games, measure, :at_least, game, ending)
    <= limit_given(known, games, measure, :at_most, game, ending)
  claim limit_given(known, games, measure, :at_most, game, ending)
    <= limit_given(wider, games, measure, :at_most, game, ending)

  if games.find(game) is some(index) {
    limits_close_in(wider, known, games[..index], measure)
    limits_close_in(wider, known, games[index + 1..], measure)
  }
}
