// Adds up the scores of a few players. A game between two of them gives the pair one point however
// it ends, so what's left over has to come from their games against everyone else.
import ./comparing { Bound, are_as_tight, is_one_each }
import ./counting { Quota, Side, would_miss }
import ./grid { Grid }
import ./outcome { Outcome }
import ./tournament { Game, Player, PlayerCount, Tournament, games_of, max_players }

// Two or three players. A larger group is too much to keep in mind.
type Group = List<Player> where 2 <= it.size <= 3

// `quota` is about the members' games against the other players.
pub data Pool { members: List<Bound>, quota: Quota }

// Leaves out each game that's listed from both sides, and counts those games.
fn without_shared_games(games: [Game]) -> (List<Game>, Int) {
  claim never panics
  claim every game in result.0 { games.has(game) }
  claim every played: Tournament {
    played.sum(games, :points) == played.sum(result.0, :points) + 2 * result.1
  }

  var outside = List<Game>(), shared_count = 0
  for index, game in games {
    invariant every played: Tournament {
      played.sum(games[..index], :points) == played.sum(outside, :points) + 2 * shared_count
    }

    if outside.find(game.reversed()) is some(at) {
      _ = outside.remove(at)
      shared_count += 1
    } else {
      outside.push(game)
    }
  }

  (outside, shared_count)
}

// The group's games against everyone else, and how many it played among itself.
fn outside_games(group: Group, size: PlayerCount) -> (List<Game>, Int) {
  claim never panics
  claim every game in result.0 { group.has(game.player) and game.opponent < size }
  claim every played: Tournament {
    if played.size == size {
      group.sum(player => played.score(player)) == played.sum(result.0, :points) + 2 * result.1
    }
  }

  var rows = List<Game>()
  for index, player in group {
    invariant every played: Tournament {
      if played.size == size {
        group[..index].sum(done => played.score(done)) == played.sum(rows, :points)
      }
    }

    rows.append(games_of(player, size))
  }

  without_shared_games(rows)
}

const groups: List<Group> = list_groups()

fn list_groups() -> List<Group> {
  var found = List<Group>()
  for second in 0..max_players {
    for first in 0..second {
      found.push([first, second])
      for third in second + 1..max_players { found.push([first, second, third]) }
    }
  }

  found
}

spec fn pooled_limit(group: [Player], limits: [Bound]) -> Int {
  group.sum(player => if player < limits.size { limits[player].last.halves } else { 0 })
}

// Whether the group's limits, added up, couldn't be met if the game ended this way.
spec fn group_excludes(
  group: Group,
  known: Grid,
  limits: [Bound],
  side: Side,
  game: Game,
  ending: Outcome,
) -> Bool {
  (games, shared_count) = outside_games(group, known.size)
  (every player in group { player < known.size })
    and would_miss(
      known,
      games,
      :points,
      side,
      pooled_limit(group, limits) - 2 * shared_count,
      game,
      ending,
    )
}

pub spec fn excludes(
  known: Grid,
  limits: [Bound],
  side: Side,
  game: Game,
  ending: Outcome,
) -> Bool {
  any group in groups { group_excludes(group, known, limits, side, game, ending) }
}

fn pool(group: Group, limits: [Bound], side: Side, size: PlayerCount) -> Pool {
  proved require is_one_each(limits, size, side), every player in group { player < size }
  claim every played: Tournament {
    if played.size == size and every bound in limits { bound.is_true_of(played) } {
      result.quota.is_true_of(played)
    }
  }

  claim every known: Grid {
    every game: Game {
      every ending: Outcome {
        if known.size == size {
          result.quota.excludes(known, game, ending)
            == group_excludes(group, known, limits, side, game, ending)
        }
      }
    }
  }

  var members = List<Bound>(), halves = 0
  for index, player in group {
    invariant halves == pooled_limit(group[..index], limits)

    members.push(limits[player])
    halves += limits[player].last.halves
  }

  (games, shared_count) = outside_games(group, size)
  Pool {
    members,
    quota: Quota { games, measure: :points, amount: halves - 2 * shared_count, side },
  }
}

// A pool for each group of the players.
pub fn pools(limits: [Bound], side: Side, size: PlayerCount) -> List<Pool> {
  proved require is_one_each(limits, size, side)
  claim every played: Tournament {
    if played.size == size and every bound in limits { bound.is_true_of(played) } {
      every found in result { found.quota.is_true_of(played) }
    }
  }

  claim every known: Grid {
    every game: Game {
      every ending: Outcome {
        if known.size == size {
          excludes(known, limits, side, game, ending)
            == any found in result { found.quota.excludes(known, game, ending) }
        }
      }
    }
  }

  var found = List<Pool>()
  for index, group in groups {
    invariant every known: Grid {
      every game: Game {
        every ending: Outcome {
          if known.size == size {
            (any done in groups[..index] {
              group_excludes(done, known, limits, side, game, ending)
            }) == any each in found { each.quota.excludes(known, game, ending) }
          }
        }
      }
    }

    if group.all(player => player < size) { found.push(pool(group, limits, side, size)) }
  }

  found
}

// What pooling rules out stays ruled out when more is known, and the limits are tighter.
pub proof fn still_excludes(
  wider: Grid,
  looser: [Bound],
  known: Grid,
  limits: [Bound],
  side: Side,
  game: Game,
  ending: Outcome,
) {
  require known.refines(wider),
    are_as_tight(limits, looser, side),
    excludes(wider, looser, side, game, ending)
  claim excludes(known, limits, side, game, ending)

  prove every group in groups {
    if group_excludes(group, wider, looser, side, game, ending) {
      group_excludes(group, known, limits, side, game, ending)
    }
  } by {
    counting.given_limits_close_in(
      wider,
      known,
      outside_games(group, known.size).0,
      :points,
      game,
      ending,
    )
  }
}
