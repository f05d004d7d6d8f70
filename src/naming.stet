// Works out who won or came last, by ruling out everyone else.
import ./clue { Clue, Place, has_place }
import ./comparing { Bound, Lead, Link, leads, own_bound }
import ./counting { Side }
import ./grid { Grid }
import ./outcome { Outcomes }
import ./premise { Premise, all_hold, says, says_all }
import ./tournament { Game, Player, PlayerCount, Tournament, games_of, players }

// Why a place can't be a certain player's.
pub type Alibi =
  | misfit(Premise)                      // A remark about that place doesn't fit their row.
  | remark(Lead)                         // A remark puts someone level with them, or beyond them.
  | outscored(own: Bound, rival: Bound)  // The scores do.

// Whose a place is, with everyone else's alibi. `source` is the first clue that speaks of it.
pub data Naming { place: Place, player: Player, source: Size, alibis: List<(Player, Alibi)> }

pub spec fn Naming.is_true_of(self, played: Tournament) -> Bool {
  has_place(played, @player, @place)
}

// What a clue says if the place that it speaks of is this player's. Returns none if it can't be,
// because they would have played themselves.
fn with_name(fact: Clue, player: Player) -> Clue? {
  claim every played: Tournament {
    if fact.is_true_of(played)
        and fact.unnamed_place() is some(place)
        and has_place(played, player, place) {
      result is some(named) and named.is_true_of(played)
    }
  }

  match fact {
    :place_tally(_, ending, count) => :tally(player, ending, count)
    :place_game(speaker, _, ending) =>
      :game(try Game.between(speaker, player), Outcomes.only(ending))
    else => fact
  }
}

// Returns false if the grid plainly contradicts a game's result or a tally.
fn may_be_true(fact: Clue, known: Grid) -> Bool {
  claim every played: Tournament {
    if known.allows(played) and fact.is_true_of(played) { result }
  }

  if fact is :game(game, possible) { return not known.at(game).intersection(possible).is_empty() }
  quota = counting.quota_in(fact, known.size) else return true
  quota.is_in_reach(known)
}

// Returns false if the grid shows that a remark about a place isn't about this player.
pub fn may_fit(known: Grid, fact: Clue, player: Player) -> Bool {
  claim never panics

  with_name(fact, player) is some(named) and may_be_true(named, known)
}

spec fn is_misfit(known: Grid, premises: [Premise], player: Player, place: Place) -> Bool {
  any given in premises {
    given.fact.unnamed_place() == place and not may_fit(known, given.fact, player)
  }
}

fn misfit(known: Grid, premises: [Premise], player: Player, place: Place) -> Alibi? {
  claim (result is not none) == is_misfit(known, premises, player, place)
  claim every played: Tournament {
    if known.allows(played) and all_hold(premises, played) and has_place(played, player, place) {
      result is none
    }
  }

  for given in premises {
    if given.fact.unnamed_place() != place { continue }
    if not may_fit(known, given.fact, player) { return :misfit(given) }
  }

  none
}

spec fn is_outranked(size: PlayerCount, premises: [Premise], player: Player, place: Place) -> Bool {
  any lead: Lead {
    lead.is_given(premises, size)
      and lead.halves >= 0
      and lead.leader != lead.trailer
      and match place {
        :first => lead.trailer == player and lead.leader < size
        :last => lead.leader == player and lead.trailer < size
      }
  }
}

fn outranked(size: PlayerCount, premises: [Premise], player: Player, place: Place) -> Alibi? {
  claim (result is not none) == is_outranked(size, premises, player, place)
  claim every played: Tournament {
    if played.size == size and all_hold(premises, played) and has_place(played, player, place) {
      result is none
    }
  }

  for lead in leads(premises, size) {
    (own, rival) = match place {
      :first => (lead.trailer, lead.leader)
      :last => (lead.leader, lead.trailer)
    }

    is_rival = rival != player and rival < size
    if own == player and is_rival and lead.halves >= 0 { return :remark(lead) }
  }

  none
}

// Whether someone is sure to have at least as much as the most that someone else may have.
spec fn is_outscored(known: Grid, premises: [Premise], player: Player, place: Place) -> Bool {
  any high: Link {
    high.is_own(known, premises, :at_least) and any low: Link {
      low.is_own(known, premises, :at_most)
        and high.halves >= low.halves
        and high.player != low.player
        and match place {
          :first => low.player == player and high.player < known.size
          :last => high.player == player and low.player < known.size
        }
    }
  }
}

fn outscored(known: Grid, premises: [Premise], player: Player, place: Place) -> Alibi? {
  claim if result is not none { is_outscored(known, premises, player, place) }
  claim every played: Tournament {
    if known.allows(played)
        and all_hold(premises, played)
        and is_outscored(known, premises, player, place) {
      result is not none
    }
  }

  claim every played: Tournament {
    if known.allows(played) and all_hold(premises, played) and has_place(played, player, place) {
      result is none
    }
  }

  (own_side, rival_side) = match place {
    :first => (Side.at_most, Side.at_least)
    :last => (Side.at_least, Side.at_most)
  }

  own = own_bound(known, premises, player, own_side)
  for other in players(known.size) {
    if other == player { continue }
    rival = own_bound(known, premises, other, rival_side)
    if rival_side.admits(own.last.halves, rival.last.halves) { return :outscored(own, rival) }
  }

  none
}

spec fn has_alibi(known: Grid, premises: [Premise], player: Player, place: Place) -> Bool {
  opaque

  is_outranked(known.size, premises, player, place)
    or is_misfit(known, premises, player, place)
    or is_outscored(known, premises, player, place)
}

fn alibi(known: Grid, premises: [Premise], player: Player, place: Place) -> Alibi? {
  claim if result is not none { has_alibi(known, premises, player, place) }
  claim every played: Tournament {
    if known.allows(played)
        and all_hold(premises, played)
        and has_alibi(known, premises, player, place) {
      result is not none
    }
  }

  claim every played: Tournament {
    if known.allows(played) and all_hold(premises, played) and has_place(played, player, place) {
      result is none
    }
  }

  outranked(known.size, premises, player, place)
    else misfit(known, premises, player, place)
    else outscored(known, premises, player, place)
}

// Whether a remark speaks of the place, and everyone but this player has an alibi.
spec fn can_name(known: Grid, premises: [Premise], player: Player, place: Place) -> Bool {
  player < known.size
    and (any given in premises { given.fact.unnamed_place() == place })
    and every other in 0..known.size { other == player or has_alibi(known, premises, other, place) }
}

// Returns none unless exactly one player has no alibi.
fn name(known: Grid, premises: [Premise], place: Place) -> Naming? {
  claim if result is some(found) {
    found.place == place and can_name(known, premises, found.player, place)
  }

  claim every played: Tournament {
    every player: Player {
      if known.allows(played)
          and all_hold(premises, played)
          and can_name(known, premises, player, place) {
        result is some(found) and found.player == player
      }
    }
  }

  claim every played: Tournament {
    if known.allows(played) and all_hold(premises, played) and result is some(found) {
      found.is_true_of(played)
    }
  }

  // Only a remark about a place tells us that it wasn't shared.
  mention = try premises.first_where(given => given.fact.unnamed_place() == place)
  everyone = players(known.size)
  alibis = everyone.map(player => alibi(known, premises, player, place))
  player = try everyone.first_where(candidate => alibis[candidate] is none)
  if everyone.any(other => other != player and alibis[other] is none) { return none }
  Naming {
    place,
    player,
    source: mention.source,
    alibis: everyone.filter_map(other => alibis[other].map(reason => (other, reason))),
  }
}

pub fn namings(known: Grid, premises: [Premise]) -> List<Naming> {
  claim every found in result { can_name(known, premises, found.player, found.place) }
  claim every played: Tournament {
    every player: Player {
      every place: Place {
        if known.allows(played)
            and all_hold(premises, played)
            and can_name(known, premises, player, place) {
          any found in result { found.player == player and found.place == place }
        }
      }
    }
  }

  claim every played: Tournament {
    if known.allows(played) and all_hold(premises, played) {
      every found in result { found.is_true_of(played) }
    }
  }

  Place.all.filter_map(place => name(known, premises, place))
}

// Whether the fact follows from the place being this player's.
spec fn is_consequence(fact: Clue, premises: [Premise], player: Player, place: Place) -> Bool {
  fact == :placed(player, place) or any given in premises {
    given.fact.unnamed_place() == place and with_name(given.fact, player) == fact
  }
}

fn Naming.consequences(self, premises: [Premise]) -> List<Premise> {
  claim every given in result { is_consequence(given.fact, premises, @player, @place) }
  claim every fact: Clue {
    if is_consequence(fact, premises, @player, @place) { says(result, fact) }
  }

  claim every played: Tournament {
    if all_hold(premises, played) and @is_true_of(played) { all_hold(result, played) }
  }

  var found: List<Premise> = [
    Premise { fact: :placed(@player, @place), source: @source, named: @place },
  ]
  for given in premises {
    if given.fact.unnamed_place() == @place and with_name(given.fact, @player) is some(fact) {
      found.push(Premise { fact, source: given.source, named: @place })
    }
  }

  found
}

spec fn follows_from(fact: Clue, premises: [Premise], names: [Naming]) -> Bool {
  says(premises, fact)
    or any found in names { is_consequence(fact, premises, found.player, found.place) }
}

// Adds what the premises say once the names are put in.
fn with_names(premises: [Premise], names: [Naming]) -> List<Premise> {
  claim every given in result { follows_from(given.fact, premises, names) }
  claim every fact: Clue {
    if follows_from(fact, premises, names) { says(result, fact) }
  }

  claim every played: Tournament {
    if all_hold(premises, played) and (every found in names { found.is_true_of(played) }) {
      all_hold(result, played)
    }
  }

  var all = copy premises
  for found in names { all.append(found.consequences(premises)) }
  all
}

// Whether each of `named` is one of the premises, or follows once a place has been named.
pub spec fn can_be_named(named: [Premise], known: Grid, premises: [Premise]) -> Bool {
  every given in named {
    says(premises, given.fact) or any player: Player {
      any place: Place {
        can_name(known, premises, player, place)
          and is_consequence(given.fact, premises, player, place)
      }
    }
  }
}

// The premises, and all that follows from naming the places.
pub fn named_premises(known: Grid, premises: [Premise]) -> List<Premise> {
  claim can_be_named(result, known, premises)
  claim every played: Tournament {
    if known.allows(played) and all_hold(premises, played) { all_hold(result, played) }
  }

  claim every played: Tournament {
    every others: List<Premise> {
      if known.allows(played)
          and all_hold(premises, played)
          and can_be_named(others, known, premises) {
        says_all(result, others)
      }
    }
  }

  with_names(premises, namings(known, premises))
}

proof fn still_misfits(wider: Grid, known: Grid, fact: Clue, player: Player) {
  require known.refines(wider), not may_fit(wider, fact, player)
  claim not may_fit(known, fact, player)

  if with_name(fact, player) is some(named)
      and counting.quota_in(named, known.size) is some(quota) {
    counting.limits_close_in(wider, known, quota.games, quota.measure)
  }
}

proof fn alibi_stands(wider: Grid, known: Grid, premises: [Premise], player: Player, place: Place) {
  require known.refines(wider), has_alibi(wider, premises, player, place)
  claim has_alibi(known, premises, player, place)

  prove every given in premises {
    if not may_fit(wider, given.fact, player) { not may_fit(known, given.fact, player) }
  } by {
    still_misfits(wider, known, given.fact, player)
  }

  prove every link: Link {
    every side: Side {
      if link.is_own(wider, premises, side) { link.is_own(known, premises, side) }
    }
  } by {
    counting.limits_close_in(wider, known, games_of(link.player, known.size), :points)
  }
}

// A place can still be named when more is known.
pub proof fn can_still_be_named(named: [Premise], wider: Grid, known: Grid, premises: [Premise]) {
  require known.refines(wider), can_be_named(named, wider, premises)
  claim can_be_named(named, known, premises)

  prove every player: Player {
    every place: Place {
      if has_alibi(wider, premises, player, place) { has_alibi(known, premises, player, place) }
    }
  } by {
    alibi_stands(wider, known, premises, player, place)
  }
}
