// Limits on the players' scores, and how a remark carries a limit from one player to another.
import ./clue { Clue }
import ./counting { Quota, Side, limit }
import ./grid { Grid }
import ./premise { Premise, all_hold, says_all }
import ./tournament { Player, PlayerCount, Tournament, games_of, players }

// Says that the leader scored at least `halves` more than the trailer. That may be negative.
pub data Lead { leader: Player, trailer: Player, halves: Int, given: Premise }

pub spec fn Lead.is_true_of(self, played: Tournament) -> Bool {
  played.score(@leader) >= played.score(@trailer) + @halves
}

spec fn Lead.is_like(self, other: Lead) -> Bool {
  @leader == other.leader and @trailer == other.trailer and @halves == other.halves
}

spec fn Lead.is_said_by(self, fact: Clue, size: PlayerCount) -> Bool {
  match fact {
    :ahead(leader, trailer) => @leader == leader and @trailer == trailer and @halves == 1
    :margin(leader, trailer, halves) => (@leader == leader
        and @trailer == trailer
        and @halves == halves)
      or (@leader == trailer and @trailer == leader and @halves == -halves)
    :placed(player, :first) =>
      @leader == player and @trailer != player and @trailer < size and @halves == 1
    :placed(player, :last) =>
      @trailer == player and @leader != player and @leader < size and @halves == 1
    else => false
  }
}

pub spec fn Lead.is_given(self, premises: [Premise], size: PlayerCount) -> Bool {
  any given in premises { @is_said_by(given.fact, size) }
}

pub spec fn Lead.is_listed(self, found: [Lead]) -> Bool {
  any other in found { @is_like(other) }
}

fn leads_in(given: Premise, size: PlayerCount) -> List<Lead> {
  claim every lead in result { lead.is_said_by(given.fact, size) }
  claim every lead: Lead {
    if lead.is_said_by(given.fact, size) { lead.is_listed(result) }
  }

  claim every played: Tournament {
    if played.size == size and given.fact.is_true_of(played) {
      every lead in result { lead.is_true_of(played) }
    }
  }

  match given.fact {
    :ahead(leader, trailer) => [Lead { leader, trailer, halves: 1, given }]
    :margin(leader, trailer, halves) => [
      Lead { leader, trailer, halves, given },
      Lead { leader: trailer, trailer: leader, halves: -halves, given },
    ]
    :placed(player, place) => players(size)
      .filter(other => other != player)
      .map(other => match place {
        :first => Lead { leader: player, trailer: other, halves: 1, given }
        :last => Lead { leader: other, trailer: player, halves: 1, given }
      })
    else => []
  }
}

pub fn leads(premises: [Premise], size: PlayerCount) -> List<Lead> {
  claim every lead in result { lead.is_given(premises, size) }
  claim every lead: Lead {
    if lead.is_given(premises, size) { lead.is_listed(result) }
  }

  claim every played: Tournament {
    if played.size == size and all_hold(premises, played) {
      every lead in result { lead.is_true_of(played) }
    }
  }

  var found = List<Lead>()
  for given in premises { found.append(leads_in(given, size)) }
  found
}

// One sentence of an argument about scores: a limit, and the clue that gives it. A limit with no
// clue is read from the player's row.
pub data Link { player: Player, halves: Int, given: Premise? }

// A limit on one player's score, which is `last`. It follows from the `earlier` links, in order.
pub data Bound { side: Side, earlier: List<Link> = [], last: Link }

pub spec fn Bound.is_true_of(self, played: Tournament) -> Bool {
  @side.admits(@last.halves, played.score(@last.player))
}

pub fn Bound.links(self) -> List<Link> { @earlier + [@last] }

pub fn Bound.quota(self, size: PlayerCount) -> Quota {
  Quota { games: games_of(@last.player, size), measure: :points, amount: @last.halves, side: @side }
}

// Whether the player's own total or row gives this limit.
pub spec fn Link.is_own(self, known: Grid, premises: [Premise], side: Side) -> Bool {
  side.admits(@halves, limit(known, games_of(@player, known.size), :points, side))
    or any given in premises { given.fact == :total(@player, @halves) }
}

// The limit that the player's own total or row gives.
pub fn own_bound(known: Grid, premises: [Premise], player: Player, side: Side) -> Bound {
  claim result.side == side and result.last.player == player
  claim result.last.is_own(known, premises, side)
  claim every played: Tournament {
    every link: Link {
      if known.allows(played)
          and all_hold(premises, played)
          and link.player == player
          and link.is_own(known, premises, side) {
        side.admits(link.halves, result.last.halves)
      }
    }
  }

  claim every played: Tournament {
    if known.allows(played) and all_hold(premises, played) { result.is_true_of(played) }
  }

  for given in premises {
    if given.fact is :total(owner, halves) and owner == player {
      return Bound { side, last: Link { player, halves, given } }
    }
  }

  halves = limit(known, games_of(player, known.size), :points, side)
  Bound { side, last: Link { player, halves, given: none } }
}

// An argument passes through at most this many remarks, so that a child can follow it.
const max_comparisons = 2

// Whether there's one bound for each player, in order, and all from this side.
pub spec fn is_one_each(found: [Bound], size: Int, side: Side) -> Bool {
  found.size == size and every i in 0..size { found[i].side == side and found[i].last.player == i }
}

// Whether the lead turns one player's limit into another's.
spec fn Lead.carries(self, side: Side, from: Link, to: Link) -> Bool {
  match side {
    :at_least =>
      from.player == @trailer and to.player == @leader and to.halves == from.halves + @halves
    :at_most =>
      from.player == @leader and to.player == @trailer and to.halves == from.halves - @halves
  }
}

// Whether this limit follows from someone's own, by at most this many comparisons.
spec fn Link.follows(self, known: Grid, premises: [Premise], side: Side, comparisons: Int) -> Bool {
  if comparisons <= 0 { return @is_own(known, premises, side) }
  @follows(known, premises, side, comparisons - 1) or any from: Link {
    from.player < known.size
      and from.follows(known, premises, side, comparisons - 1)
      and any lead: Lead {
        lead.is_given(premises, known.size) and lead.carries(side, from, self)
      }
  }
}

// Whether there's a limit for each player, and each can be argued.
pub spec fn can_be_argued(limits: [Bound], known: Grid, premises: [Premise], side: Side) -> Bool {
  is_one_each(limits, known.size, side)
    and every bound in limits { bound.last.follows(known, premises, side, max_comparisons) }
}

// Whether each of the limits is at least as tight as the other for the same player.
pub spec fn are_as_tight(limits: [Bound], others: [Bound], side: Side) -> Bool {
  limits.size == others.size
    and every i in 0..limits.size { side.admits(others[i].last.halves, limits[i].last.halves) }
}

// Whether the lead has nothing more to carry from the limits `before` to those `after`.
spec fn is_carried(lead: Lead, before: [Bound], after: [Bound], side: Side) -> Bool {
  before.size == after.size
    and lead.leader < before.size
    and lead.trailer < before.size
    and match side {
      :at_least => after[lead.leader].last.halves >= before[lead.trailer].last.halves + lead.halves
      :at_most => after[lead.trailer].last.halves <= before[lead.leader].last.halves - lead.halves
    }
}

// Tightens each bound by at most one more comparison.
fn carried(before: [Bound], all_leads: [Lead], side: Side) -> List<Bound> {
  proved require is_one_each(before, before.size, side)
  claim is_one_each(result, before.size, side) and are_as_tight(result, before, side)
  claim every bound in result {
    before.has(bound)
      or (not bound.earlier.is_empty() and any from in before {
        any lead in all_leads { lead.carries(side, from.last, bound.last) }
      })
  }

  claim every lead in all_leads { is_carried(lead, before, result, side) }
  claim every played: Tournament {
    if (every bound in before { bound.is_true_of(played) })
        and (every lead in all_leads { lead.is_true_of(played) }) {
      every bound in result { bound.is_true_of(played) }
    }
  }

  var after = copy before
  for lead in all_leads {
    (from, player, change) = match side {
      :at_least => (lead.trailer, lead.leader, lead.halves)
      :at_most => (lead.leader, lead.trailer, -lead.halves)
    }

    halves = before[from].last.halves + change
    if not side.admits(halves, after[player].last.halves) {
      after[player] = Bound {
        side,
        earlier: before[from].links(),
        last: Link { player, halves, given: lead.given },
      }
    }
  }

  after
}

// The tightest limit that can be argued for each player.
pub fn bounds(known: Grid, premises: [Premise], side: Side) -> List<Bound> {
  claim is_one_each(result, known.size, side) and can_be_argued(result, known, premises, side)
  claim every bound in result {
    if bound.earlier.is_empty() { bound.last.is_own(known, premises, side) }
  }

  claim every played: Tournament {
    every others: List<Bound> {
      if known.allows(played)
          and all_hold(premises, played)
          and can_be_argued(others, known, premises, side) {
        are_as_tight(result, others, side)
      }
    }
  }

  claim every played: Tournament {
    if known.allows(played) and all_hold(premises, played) {
      every bound in result { bound.is_true_of(played) }
    }
  }

  all_leads = leads(premises, known.size)
  var found = players(known.size).map(player => own_bound(known, premises, player, side))
  for count in 0..max_comparisons {
    invariant is_one_each(found, known.size, side)
    invariant every bound in found { bound.last.follows(known, premises, side, count) }
    invariant every played: Tournament {
      every link: Link {
        if known.allows(played)
            and all_hold(premises, played)
            and link.player < known.size
            and link.follows(known, premises, side, count) {
          side.admits(link.halves, found[link.player].last.halves)
        }
      }
    }

    found = carried(found, all_leads, side)
  }

  found
}

// A limit can still be argued when more is known.
proof fn still_follows(
  link: Link,
  wider: Grid,
  fewer: [Premise],
  known: Grid,
  premises: [Premise],
  side: Side,
  comparisons: Int,
) {
  require known.refines(wider),
    says_all(premises, fewer),
    link.follows(wider, fewer, side, comparisons)
  claim link.follows(known, premises, side, comparisons)
  decreases max(comparisons, 0)

  counting.limits_close_in(wider, known, games_of(link.player, known.size), :points)
  prove every from: Link {
    if comparisons > 0 and from.follows(wider, fewer, side, comparisons - 1) {
      from.follows(known, premises, side, comparisons - 1)
    }
  } by {
    still_follows(from, wider, fewer, known, premises, side, comparisons - 1)
  }
}

pub proof fn can_still_be_argued(
  limits: [Bound],
  wider: Grid,
  fewer: [Premise],
  known: Grid,
  premises: [Premise],
  side: Side,
) {
  require known.refines(wider), says_all(premises, fewer), can_be_argued(limits, wider, fewer, side)
  claim can_be_argued(limits, known, premises, side)

  prove every bound in limits { bound.last.follows(known, premises, side, max_comparisons) } by {
    still_follows(bound.last, wider, fewer, known, premises, side, max_comparisons)
  }
}
