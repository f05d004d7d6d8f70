// What each kind of reasoning can rule out, in terms for claims. The steps in deduction.stet are
// proved to find just that.
import ./clue { Clue }
import ./comparing { Bound, can_be_argued }
import ./counting { Side, given_limits_close_in, quota_in, spoils_half, would_miss }
import ./deduction { Technique }
import ./grid { Grid }
import ./naming { can_be_named }
import ./outcome { Outcome }
import ./pooling
import ./premise { Premise, all_among, says_all }
import ./tournament { Game, Tournament, games_of }

pub spec fn by_reading(known: Grid, fact: Clue, game: Game, ending: Outcome) -> Bool {
  if fact is :game(said, possible) { return said == game and not possible.has(ending) }
  quota_in(fact, known.size) is some(quota)
    and quota.amount == 0
    and quota.measure != :points
    and quota.excludes(known, game, ending)
}

pub spec fn by_counting(known: Grid, fact: Clue, game: Game, ending: Outcome) -> Bool {
  quota_in(fact, known.size) is some(quota) and quota.excludes(known, game, ending)
}

pub spec fn by_half_points(known: Grid, fact: Clue, game: Game, ending: Outcome) -> Bool {
  fact is :total(player, halves)
    and spoils_half(known, games_of(player, known.size), halves, game, ending)
}

pub spec fn by_limit(known: Grid, bound: Bound, game: Game, ending: Outcome) -> Bool {
  would_miss(
    known,
    games_of(bound.last.player, known.size),
    :points,
    bound.side,
    bound.last.halves,
    game,
    ending,
  )
}

pub spec fn by_comparing(
  known: Grid,
  premises: [Premise],
  side: Side,
  game: Game,
  ending: Outcome,
) -> Bool {
  any limits: List<Bound> {
    can_be_argued(limits, known, premises, side)
      and any bound in limits { by_limit(known, bound, game, ending) }
  }
}

pub spec fn by_pooling(
  known: Grid,
  premises: [Premise],
  side: Side,
  game: Game,
  ending: Outcome,
) -> Bool {
  any limits: List<Bound> {
    can_be_argued(limits, known, premises, side)
      and pooling.excludes(known, limits, side, game, ending)
  }
}

// What can be done with the premises once the names are put in.
pub spec fn by_named(
  known: Grid,
  named: [Premise],
  technique: Technique,
  game: Game,
  ending: Outcome,
) -> Bool {
  if technique == :pooling {
    by_pooling(known, named, :at_least, game, ending)
      or by_pooling(known, named, :at_most, game, ending)
  } else {
    (any given in named {
      by_reading(known, given.fact, game, ending) or by_counting(known, given.fact, game, ending)
    })
      or by_comparing(known, named, :at_least, game, ending)
      or by_comparing(known, named, :at_most, game, ending)
  }
}

// Whether one step of this kind shows that the game didn't end this way.
pub spec fn can_rule_out(
  known: Grid,
  premises: [Premise],
  technique: Technique,
  game: Game,
  ending: Outcome,
) -> Bool {
  match technique {
    :reading => any given in premises { by_reading(known, given.fact, game, ending) }
    :counting => any given in premises { by_counting(known, given.fact, game, ending) }
    :half_points => any given in premises { by_half_points(known, given.fact, game, ending) }
    :comparing => by_comparing(known, premises, :at_least, game, ending)
      or by_comparing(known, premises, :at_most, game, ending)
    :naming | :pooling => any named: List<Premise> {
      can_be_named(named, known, premises) and by_named(known, named, technique, game, ending)
    }
  }
}

pub spec fn is_kept(kept: Grid?, game: Game, ending: Outcome) -> Bool {
  kept is some(floor) and floor.at(game).has(ending)
}

// Whether this kind of reasoning can rule out nothing more, apart from outcomes that `kept` has.
pub spec fn is_spent(known: Grid, premises: [Premise], technique: Technique, kept: Grid?) -> Bool {
  every game: Game {
    every ending: Outcome {
      if known.is_open_to(game, ending) and can_rule_out(known, premises, technique, game, ending) {
        is_kept(kept, game, ending)
      }
    }
  }
}

// The same for every kind up to `allowed`.
pub spec fn is_stuck(known: Grid, premises: [Premise], allowed: Technique, kept: Grid?) -> Bool {
  every technique: Technique {
    if Int(technique) <= Int(allowed) { is_spent(known, premises, technique, kept) }
  }
}

// Whether steps lead from `start` to `goal`, with nothing taken on trust. However far a pupil has
// rightly got, if no step would rule out something that the goal has, then they already know it
// all.
pub spec fn leads_to(
  start: Grid,
  goal: Grid,
  premises: [Premise],
  allowed: Technique,
  played: Tournament,
) -> Bool {
  every known: Grid {
    if start.includes(known) and known.allows(played) and is_stuck(known, premises, allowed, goal) {
      goal.includes(known)
    }
  }
}

// Whether a pupil could rightly get to an unfinished grid where all that's easier than `needed` is
// stuck.
pub spec fn needs(start: Grid, premises: [Premise], needed: Technique, played: Tournament) -> Bool {
  any known: Grid {
    start.includes(known)
      and known.allows(played)
      and not known.is_complete()
      and every easier: Technique {
        if Int(easier) < Int(needed) { is_spent(known, premises, easier, none) }
      }
  }
}

// With no comparison, a limit gives nothing that counting doesn't.
pub proof fn own_limit_is_counting(
  known: Grid,
  premises: [Premise],
  bound: Bound,
  game: Game,
  ending: Outcome,
) {
  require known.refines(known), known.at(game).has(ending)
  require bound.last.is_own(known, premises, bound.side), by_limit(known, bound, game, ending)
  claim can_rule_out(known, premises, :counting, game, ending)

  given_limits_close_in(
    known,
    known,
    games_of(bound.last.player, known.size),
    :points,
    game,
    ending,
  )
}

proof fn fact_still_rules_out(wider: Grid, known: Grid, fact: Clue, game: Game, ending: Outcome) {
  require known.refines(wider)
  claim if by_reading(wider, fact, game, ending) { by_reading(known, fact, game, ending) }
  claim if by_counting(wider, fact, game, ending) { by_counting(known, fact, game, ending) }
  claim if by_half_points(wider, fact, game, ending) { by_half_points(known, fact, game, ending) }

  if quota_in(fact, known.size) is some(quota) and quota.games.has(game) {
    given_limits_close_in(wider, known, quota.games, quota.measure, game, ending)
    given_limits_close_in(wider, known, quota.games, :games(:draw), game, ending)
  }
}

proof fn limits_still_rule_out(
  wider: Grid,
  fewer: [Premise],
  known: Grid,
  premises: [Premise],
  side: Side,
  game: Game,
  ending: Outcome,
) {
  require known.refines(wider), says_all(premises, fewer)
  claim if by_comparing(wider, fewer, side, game, ending) {
    by_comparing(known, premises, side, game, ending)
  }

  claim if by_pooling(wider, fewer, side, game, ending) {
    by_pooling(known, premises, side, game, ending)
  }

  prove every limits: List<Bound> {
    if can_be_argued(limits, wider, fewer, side) { can_be_argued(limits, known, premises, side) }
  } by {
    comparing.can_still_be_argued(limits, wider, fewer, known, premises, side)
  }

  prove every bound: Bound {
    if by_limit(wider, bound, game, ending) { by_limit(known, bound, game, ending) }
  } by {
    given_limits_close_in(
      wider,
      known,
      games_of(bound.last.player, known.size),
      :points,
      game,
      ending,
    )
  }

  prove every limits: List<Bound> {
    if pooling.excludes(wider, limits, side, game, ending) {
      pooling.excludes(known, limits, side, game, ending)
    }
  } by {
    pooling.still_excludes(wider, limits, known, limits, side, game, ending)
  }
}

pub proof fn names_still_rule_out(
  wider: Grid,
  fewer: [Premise],
  known: Grid,
  named: [Premise],
  technique: Technique,
  game: Game,
  ending: Outcome,
) {
  require known.refines(wider),
    says_all(named, fewer),
    by_named(wider, fewer, technique, game, ending)
  claim by_named(known, named, technique, game, ending)

  limits_still_rule_out(wider, fewer, known, named, :at_least, game, ending)
  limits_still_rule_out(wider, fewer, known, named, :at_most, game, ending)
  prove every given in fewer {
    (not by_reading(wider, given.fact, game, ending) or by_reading(known, given.fact, game, ending))
      and (not by_counting(wider, given.fact, game, ending)
        or by_counting(known, given.fact, game, ending))
  } by {
    fact_still_rules_out(wider, known, given.fact, game, ending)
  }
}

// Knowing more never takes a step away. So it doesn't matter in which order a pupil takes them.
pub proof fn still_rules_out(
  wider: Grid,
  known: Grid,
  premises: [Premise],
  technique: Technique,
  game: Game,
  ending: Outcome,
) {
  require known.refines(wider), can_rule_out(wider, premises, technique, game, ending)
  claim can_rule_out(known, premises, technique, game, ending)

  limits_still_rule_out(wider, premises, known, premises, :at_least, game, ending)
  limits_still_rule_out(wider, premises, known, premises, :at_most, game, ending)
  prove every given in premises {
    (not by_reading(wider, given.fact, game, ending) or by_reading(known, given.fact, game, ending))
      and (not by_counting(wider, given.fact, game, ending)
        or by_counting(known, given.fact, game, ending))
      and (not by_half_points(wider, given.fact, game, ending)
        or by_half_points(known, given.fact, game, ending))
  } by {
    fact_still_rules_out(wider, known, given.fact, game, ending)
  }

  prove every named: List<Premise> {
    if can_be_named(named, wider, premises) and by_named(wider, named, technique, game, ending) {
      can_be_named(named, known, premises) and by_named(known, named, technique, game, ending)
    }
  } by {
    naming.can_still_be_named(named, wider, known, premises)
    names_still_rule_out(wider, named, known, named, technique, game, ending)
  }
}

// One more round of steps keeps a goal within reach.
pub proof fn leads_further(
  start: Grid,
  before: Grid,
  after: Grid,
  premises: [Premise],
  used: Technique,
  technique: Technique,
  allowed: Technique,
  played: Tournament,
) {
  require Int(used) <= Int(allowed), Int(technique) <= Int(allowed)
  require leads_to(start, before, premises, used, played),
    before.includes(after),
    before.allows(played),
    after.allows(played)
  require every game: Game {
    every ending: Outcome {
      if before.at(game).has(ending) and not after.at(game).has(ending) {
        can_rule_out(before, premises, technique, game, ending)
          or can_rule_out(before, premises, technique, game.reversed(), ending.opposite())
      }
    }
  }

  claim leads_to(start, after, premises, allowed, played)

  prove every known: Grid {
    if start.includes(known)
        and known.allows(played)
        and is_stuck(known, premises, allowed, after) {
      after.includes(known)
    }
  } by {
    prove is_stuck(known, premises, used, before)
    prove every game: Game {
      every ending: Outcome {
        if known.at(game).has(ending) { after.at(game).has(ending) }
      }
    } by {
      if can_rule_out(before, premises, technique, game, ending) {
        still_rules_out(before, known, premises, technique, game, ending)
      }

      if can_rule_out(before, premises, technique, game.reversed(), ending.opposite()) {
        still_rules_out(before, known, premises, technique, game.reversed(), ending.opposite())
      }
    }
  }
}

// No step speaks of someone who didn't play.
pub proof fn stays_among(
  known: Grid,
  premises: [Premise],
  technique: Technique,
  game: Game,
  ending: Outcome,
) {
  require all_among(premises, known.size), can_rule_out(known, premises, technique, game, ending)
  claim game.is_among(known.size)
}
