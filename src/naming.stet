// Works out who won or came last, by ruling out everyone else.
import ./clue { Clue, Place, has_place }
import ./comparing { Bound, Lead, leads, own_bound }
import ./counting { Side }
import ./grid { Grid }
import ./outcome { Outcomes }
import ./premise { Premise, all_hold }
import ./tournament { Game, Player, PlayerCount, Tournament, players }

// Why a place can't be a certain player's.
pub type Alibi =
  | misfit(Premise)                      // A remark about that place doesn't fit their row.
  | remark(Lead)                         // A remark puts someone level with them, or beyond them.
  | outscored(own: Bound, rival: Bound)  // The scores do.

// Whose a place is, with everyone else's alibi. `source` is the first clue that speaks of it.
pub data Naming { place: Place, player: Player, source: Size, alibis: List<(Player, Alibi)> }

pub spec fn Naming.is_true_of(self, played: Tournament) -> Bool {
  has_place(played, @player, @place)
}

// What a clue says if the place that it speaks of is this player's. Returns none if it can't be,
// because they would have played themselves.
fn with_name(fact: Clue, player: Player) -> Clue? {
  claim every played: Tournament {
    if fact.is_true_of(played)
        and fact.unnamed_place() is some(place)
        and has_place(played, player, place) {
      result is some(named) and named.is_true_of(played)
    }
  }

  match fact {
    :place_tally(_, ending, count) => :tally(player, ending, count)
    :place_game(speaker, _, ending) =>
      :game(try Game.between(speaker, player), Outcomes.only(ending))
    else => fact
  }
}

// Returns false if the grid plainly contradicts a game's result or a tally.
fn may_be_true(fact: Clue, known: Grid) -> Bool {
  claim every played: Tournament {
    if known.allows(played) and fact.is_true_of(played) { result }
  }

  if fact is :game(game, possible) { return not known.at(game).intersection(possible).is_empty() }
  quota = counting.quota_in(fact, known.size) else return true
  quota.is_in_reach(known)
}

// Returns false if the grid shows that a remark about a place isn't about this player.
pub fn may_fit(known: Grid, fact: Clue, player: Player) -> Bool {
  with_name(fact, player) is some(named) and may_be_true(named, known)
}

fn misfit(known: Grid, premises: [Premise], player: Player, place: Place) -> Alibi? {
  claim every played: Tournament {
    if known.allows(played) and all_hold(premises, played) and has_place(played, player, place) {
      result is none
    }
  }

  for given in premises {
    if given.fact.unnamed_place() != place { continue }
    if not may_fit(known, given.fact, player) { return :misfit(given) }
  }

  none
}

fn outranked(size: PlayerCount, premises: [Premise], player: Player, place: Place) -> Alibi? {
  claim every played: Tournament {
    if played.size == size and all_hold(premises, played) and has_place(played, player, place) {
      result is none
    }
  }

  for lead in leads(premises, size) {
    (own, rival) = match place {
      :first => (lead.trailer, lead.leader)
      :last => (lead.leader, lead.trailer)
    }

    is_rival = rival != player and rival < size
    if own == player and is_rival and lead.halves >= 0 { return :remark(lead) }
  }

  none
}

fn outscored(known: Grid, premises: [Premise], player: Player, place: Place) -> Alibi? {
  claim every played: Tournament {
    if known.allows(played) and all_hold(premises, played) and has_place(played, player, place) {
      result is none
    }
  }

  (own_side, rival_side) = match place {
    :first => (Side.at_most, Side.at_least)
    :last => (Side.at_least, Side.at_most)
  }

  own = own_bound(known, premises, player, own_side)
  for other in players(known.size) {
    if other == player { continue }
    rival = own_bound(known, premises, other, rival_side)
    if rival_side.admits(own.last.halves, rival.last.halves) { return :outscored(own, rival) }
  }

  none
}

fn alibi(known: Grid, premises: [Premise], player: Player, place: Place) -> Alibi? {
  claim every played: Tournament {
    if known.allows(played) and all_hold(premises, played) and has_place(played, player, place) {
      result is none
    }
  }

  outranked(known.size, premises, player, place)
    else misfit(known, premises, player, place)
    else outscored(known, premises, player, place)
}

// Returns none unless exactly one player has no alibi.
fn name(known: Grid, premises: [Premise], place: Place) -> Naming? {
  claim every played: Tournament {
    if known.allows(played) and all_hold(premises, played) and result is some(found) {
      found.is_true_of(played)
    }
  }

  // Only a remark about a place tells us that it wasn't shared.
  mention = try premises.first_where(given => given.fact.unnamed_place() == place)
  everyone = players(known.size)
  alibis = everyone.map(player => alibi(known, premises, player, place))
  player = try everyone.first_where(candidate => alibis[candidate] is none)
  if everyone.any(other => other != player and alibis[other] is none) { return none }
  Naming {
    place,
    player,
    source: mention.source,
    alibis: everyone.filter_map(other => alibis[other].map(reason => (other, reason))),
  }
}

pub fn namings(known: Grid, premises: [Premise]) -> List<Naming> {
  claim every played: Tournament {
    if known.allows(played) and all_hold(premises, played) {
      every found in result { found.is_true_of(played) }
    }
  }

  Place.all.filter_map(place => name(known, premises, place))
}

fn Naming.consequences(self, premises: [Premise]) -> List<Premise> {
  claim every played: Tournament {
    if all_hold(premises, played) and @is_true_of(played) { all_hold(result, played) }
  }

  var found: List<Premise> = [
    Premise { fact: :placed(@player, @place), source: @source, named: @place },
  ]
  for given in premises {
    if given.fact.unnamed_place() == @place and with_name(given.fact, @player) is some(fact) {
      found.push(Premise { fact, source: given.source, named: @place })
    }
  }

  found
}

// Adds what the premises say once the names are put in.
pub fn with_names(premises: [Premise], names: [Naming]) -> List<Premise> {
  claim every played: Tournament {
    if all_hold(premises, played) and (every found in names { found.is_true_of(played) }) {
      all_hold(result, played)
    }
  }

  var all = copy premises
  for found in names { all.append(found.consequences(premises)) }
  all
}
