// Adds up the scores of a few players. A game between two of them gives the pair one point however
// it ends, so what's left over has to come from their games against everyone else.
import ./comparing { Bound }
import ./counting { Quota, Side }
import ./tournament { Game, PlayerCount, Tournament, games_of }

// `quota` is about the members' games against the other players.
pub data Pool { members: List<Bound>, quota: Quota }

// Leaves out each game that's listed from both sides, and counts those games.
fn without_shared_games(games: [Game]) -> (List<Game>, Int) {
  claim every played: Tournament {
    played.sum(games, :points) == played.sum(result.0, :points) + 2 * result.1
  }

  var outside = List<Game>(), shared_count = 0
  for index, game in games {
    invariant every played: Tournament {
      played.sum(games[..index], :points) == played.sum(outside, :points) + 2 * shared_count
    }

    if outside.find(game.reversed()) is some(at) {
      _ = outside.remove(at)
      shared_count += 1
    } else {
      outside.push(game)
    }
  }

  (outside, shared_count)
}

fn pool(take members: List<Bound>, side: Side, size: PlayerCount) -> Pool {
  claim every played: Tournament {
    if played.size == size
        and members.all(bound => bound.side == side and bound.is_true_of(played)) {
      result.quota.is_true_of(played)
    }
  }

  var rows = List<Game>(), halves = 0
  for bound in members {
    invariant every played: Tournament {
      if played.size == size
          and members.all(each => each.side == side and each.is_true_of(played)) {
        side.admits(halves, played.sum(rows, :points))
      }
    }

    rows.append(games_of(bound.last.player, size))
    halves += bound.last.halves
  }

  (games, shared_count) = without_shared_games(rows)
  Pool {
    members,
    quota: Quota { games, measure: :points, amount: halves - 2 * shared_count, side },
  }
}

// Every pool of two or three players. A larger one is too much to keep in mind.
pub fn pools(limits: [Bound], side: Side, size: PlayerCount) -> List<Pool> {
  claim every played: Tournament {
    if played.size == size
        and limits.all(bound => bound.side == side and bound.is_true_of(played)) {
      every found in result { found.quota.is_true_of(played) }
    }
  }

  var found = List<Pool>()
  for index, second in limits {
    for first in limits[..index] {
      found.push(pool([copy first, copy second], side, size))
      for third in limits[index + 1..] {
        found.push(pool([copy first, copy second, copy third], side, size))
      }
    }
  }

  found
}
