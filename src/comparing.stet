// Limits on the players' scores, and how a remark carries a limit from one player to another.
import ./counting { Quota, Side, limit }
import ./grid { Grid }
import ./premise { Premise, all_hold }
import ./tournament { Player, PlayerCount, Tournament, games_of, players }

// Says that the leader scored at least `halves` more than the trailer. That may be negative.
pub data Lead { leader: Player, trailer: Player, halves: Int, given: Premise }

pub spec fn Lead.is_true_of(self, played: Tournament) -> Bool {
  played.score(@leader) >= played.score(@trailer) + @halves
}

fn leads_in(given: Premise, size: PlayerCount) -> List<Lead> {
  claim every played: Tournament {
    if played.size == size and given.fact.is_true_of(played) {
      every lead in result { lead.is_true_of(played) }
    }
  }

  match given.fact {
    :ahead(leader, trailer) => [Lead { leader, trailer, halves: 1, given }]
    :margin(leader, trailer, halves) => [
      Lead { leader, trailer, halves, given },
      Lead { leader: trailer, trailer: leader, halves: -halves, given },
    ]
    :placed(player, place) => players(size)
      .filter(other => other != player)
      .map(other => match place {
        :first => Lead { leader: player, trailer: other, halves: 1, given }
        :last => Lead { leader: other, trailer: player, halves: 1, given }
      })
    else => []
  }
}

pub fn leads(premises: [Premise], size: PlayerCount) -> List<Lead> {
  claim every played: Tournament {
    if played.size == size and all_hold(premises, played) {
      every lead in result { lead.is_true_of(played) }
    }
  }

  var found = List<Lead>()
  for given in premises { found.append(leads_in(given, size)) }
  found
}

// One sentence of an argument about scores: a limit, and the clue that gives it. A limit with no
// clue is read from the player's row.
pub data Link { player: Player, halves: Int, given: Premise? }

// A limit on one player's score, which is `last`. It follows from the `earlier` links, in order.
pub data Bound { side: Side, earlier: List<Link> = [], last: Link }

pub spec fn Bound.is_true_of(self, played: Tournament) -> Bool {
  @side.admits(@last.halves, played.score(@last.player))
}

pub fn Bound.links(self) -> List<Link> { @earlier + [@last] }

pub fn Bound.quota(self, size: PlayerCount) -> Quota {
  Quota { games: games_of(@last.player, size), measure: :points, amount: @last.halves, side: @side }
}

// The limit that the player's own total or row gives.
pub fn own_bound(known: Grid, premises: [Premise], player: Player, side: Side) -> Bound {
  claim result.side == side and result.last.player == player
  claim every played: Tournament {
    if known.allows(played) and all_hold(premises, played) { result.is_true_of(played) }
  }

  for given in premises {
    if given.fact is :total(owner, halves) and owner == player {
      return Bound { side, last: Link { player, halves, given } }
    }
  }

  halves = limit(known, games_of(player, known.size), :points, side)
  Bound { side, last: Link { player, halves, given: none } }
}

// An argument passes through at most this many remarks, so that a child can follow it.
const max_comparisons = 2

// Whether there's one bound for each player, in order, and all from this side.
pub spec fn is_one_each(found: [Bound], size: Int, side: Side) -> Bool {
  found.size == size and every i in 0..size { found[i].side == side and found[i].last.player == i }
}

// Tightens each bound by at most one more comparison.
fn carried(before: [Bound], all_leads: [Lead], side: Side) -> List<Bound> {
  proved require is_one_each(before, before.size, side)
  claim is_one_each(result, before.size, side)
  claim every played: Tournament {
    if (every bound in before { bound.is_true_of(played) })
        and (every lead in all_leads { lead.is_true_of(played) }) {
      every bound in result { bound.is_true_of(played) }
    }
  }

  var after = copy before
  for lead in all_leads {
    (from, player, change) = match side {
      :at_least => (lead.trailer, lead.leader, lead.halves)
      :at_most => (lead.leader, lead.trailer, -lead.halves)
    }

    halves = before[from].last.halves + change
    if not side.admits(halves, after[player].last.halves) {
      after[player] = Bound {
        side,
        earlier: before[from].links(),
        last: Link { player, halves, given: lead.given },
      }
    }
  }

  after
}

// The tightest limit that can be argued for each player.
pub fn bounds(known: Grid, premises: [Premise], side: Side) -> List<Bound> {
  claim is_one_each(result, known.size, side)
  claim every played: Tournament {
    if known.allows(played) and all_hold(premises, played) {
      every bound in result { bound.is_true_of(played) }
    }
  }

  all_leads = leads(premises, known.size)
  var found = players(known.size).map(player => own_bound(known, premises, player, side))
  for _ in 0..max_comparisons { found = carried(found, all_leads, side) }
  found
}
