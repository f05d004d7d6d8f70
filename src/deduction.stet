// The program's deduction steps. They see only the clues and a grid of what's known, and never the
// tournament itself.
import ./comparing { Bound }
import ./counting { Finding, Quota, Side, all_true, rule_out }
import ./grid { Grid }
import ./naming { Naming }
import ./outcome { Outcome }
import ./pooling { Pool }
import ./premise { Premise, all_hold }
import ./reasoning {
  by_comparing, by_counting, by_half_points, by_limit, by_named, by_pooling, by_reading,
  can_rule_out, is_kept, is_spent, is_stuck, leads_to, needs,
}
import ./tournament { Game, Tournament, all_games, games_of, max_players }

// The kinds of reasoning, from the easiest to the hardest.
pub table Technique | title: Str {
  reading           | "reading a remark"
  counting          | "counting"
  half_points       | "half points"
  comparing         | "comparing scores"
  naming            | "who came first or last"
  pooling           | "adding scores together"
}

pub fn Technique.and_easier(self) -> List<Technique> {
  claim result.size == Int(self) + 1
    and every index, technique in result { Int(technique) == index }

  Technique.all[..Int(self) + 1]
}

pub type Reason =
  | stated(Premise)
  | counted(Premise, Quota)
  | half_point(Premise)
  | compared(Bound)
  | pooled(Pool)

// One deduction: what's been found, and why.
pub data Step { reason: Reason, findings: List<Finding> }

pub spec fn all_sound(found: [Step], played: Tournament) -> Bool {
  every step in found { all_true(step.findings, played) }
}

pub spec fn Step.narrows(self, known: Grid) -> Bool {
  every finding in @findings { finding.narrows(known) }
}

pub spec fn any_rules_out(found: [Step], game: Game, ending: Outcome) -> Bool {
  any step in found { rule_out(step.findings, game, ending) }
}

fn reading_step(known: Grid, given: Premise) -> Step? {
  claim every played: Tournament {
    if known.allows(played) and given.fact.is_true_of(played) and result is some(step) {
      all_true(step.findings, played)
    }
  }

  claim if result is some(step) { step.narrows(known) }
  claim every played: Tournament {
    every game: Game {
      every ending: Outcome {
        if known.allows(played)
            and given.fact.is_true_of(played)
            and known.is_open_to(game, ending) {
          by_reading(known, given.fact, game, ending)
            == (result is some(step) and rule_out(step.findings, game, ending))
        }
      }
    }
  }

  findings: List<Finding> = if given.fact is :game(game, possible) {
    [try counting.narrowed(known, game, possible)]
  } else {
    // It takes no counting to use "I never drew".
    quota = try counting.quota_in(given.fact, known.size)
    if quota.amount != 0 or quota.measure is :points { return none }
    quota.findings(known)
  }

  Step { reason: :stated(given), findings }
}

fn counting_step(known: Grid, given: Premise) -> Step? {
  claim every played: Tournament {
    if known.allows(played) and given.fact.is_true_of(played) and result is some(step) {
      all_true(step.findings, played)
    }
  }

  claim if result is some(step) { step.narrows(known) }
  claim every played: Tournament {
    every game: Game {
      every ending: Outcome {
        if known.allows(played)
            and given.fact.is_true_of(played)
            and known.is_open_to(game, ending) {
          by_counting(known, given.fact, game, ending)
            == (result is some(step) and rule_out(step.findings, game, ending))
        }
      }
    }
  }

  quota = try counting.quota_in(given.fact, known.size)
  Step { findings: quota.findings(known), reason: :counted(given, quota) }
}

fn half_point_step(known: Grid, given: Premise) -> Step? {
  claim every played: Tournament {
    if known.allows(played) and given.fact.is_true_of(played) and result is some(step) {
      all_true(step.findings, played)
    }
  }

  claim if result is some(step) { step.narrows(known) }
  claim every played: Tournament {
    every game: Game {
      every ending: Outcome {
        if known.allows(played)
            and given.fact.is_true_of(played)
            and known.is_open_to(game, ending) {
          by_half_points(known, given.fact, game, ending)
            == (result is some(step) and rule_out(step.findings, game, ending))
        }
      }
    }
  }

  :total(player, halves) = given.fact else return none
  finding = try counting.half_point_finding(known, games_of(player, known.size), halves)
  Step { reason: :half_point(given), findings: [finding] }
}

fn comparing_steps(known: Grid, premises: [Premise], side: Side) -> List<Step> {
  claim every played: Tournament {
    if known.allows(played) and all_hold(premises, played) { all_sound(result, played) }
  }

  claim every step in result { step.narrows(known) }
  claim every game: Game {
    every ending: Outcome {
      if known.is_open_to(game, ending) and any_rules_out(result, game, ending) {
        by_comparing(known, premises, side, game, ending)
      }
    }
  }

  claim every played: Tournament {
    every game: Game {
      every ending: Outcome {
        if known.allows(played)
            and all_hold(premises, played)
            and known.is_open_to(game, ending)
            and by_comparing(known, premises, side, game, ending) {
          any_rules_out(result, game, ending)
            or can_rule_out(known, premises, :counting, game, ending)
        }
      }
    }
  }

  limits = comparing.bounds(known, premises, side)
  prove every played: Tournament {
    every game: Game {
      every ending: Outcome {
        if known.allows(played)
            and all_hold(premises, played)
            and by_comparing(known, premises, side, game, ending) {
          any bound in limits { by_limit(known, bound, game, ending) }
        }
      }
    }
  }

  prove every played: Tournament {
    every game: Game {
      every ending: Outcome {
        every bound in limits {
          if known.allows(played)
              and known.is_open_to(game, ending)
              and bound.earlier.is_empty()
              and by_limit(known, bound, game, ending) {
            can_rule_out(known, premises, :counting, game, ending)
          }
        }
      }
    }
  } by {
    reasoning.own_limit_is_counting(known, premises, bound, game, ending)
  }

  carried = limits.filter(bound => not bound.earlier.is_empty())
  carried.map(bound => Step {
    reason: :compared(bound),
    findings: bound.quota(known.size).findings(known),
  })
}

fn pooling_steps(known: Grid, premises: [Premise], side: Side) -> List<Step> {
  claim every played: Tournament {
    if known.allows(played) and all_hold(premises, played) { all_sound(result, played) }
  }

  claim every step in result { step.narrows(known) }
  claim every played: Tournament {
    every game: Game {
      every ending: Outcome {
        if known.allows(played) and all_hold(premises, played) and known.is_open_to(game, ending) {
          by_pooling(known, premises, side, game, ending) == any_rules_out(result, game, ending)
        }
      }
    }
  }

  limits = comparing.bounds(known, premises, side)
  prove every played: Tournament {
    every game: Game {
      every ending: Outcome {
        every looser: List<Bound> {
          if known.allows(played)
              and comparing.are_as_tight(limits, looser, side)
              and pooling.excludes(known, looser, side, game, ending) {
            pooling.excludes(known, limits, side, game, ending)
          }
        }
      }
    }
  }

  pools = pooling.pools(limits, side, known.size)
  pools.map(pool => Step { reason: :pooled(pool), findings: pool.quota.findings(known) })
}

// The steps that can be taken once the places are named, by pooling or else by the easier kinds.
fn named_steps(known: Grid, premises: [Premise], technique: Technique) -> List<Step> {
  proved require technique is :naming | :pooling
  decreases (Int(technique), 0)
  claim every played: Tournament {
    if known.allows(played) and all_hold(premises, played) { all_sound(result, played) }
  }

  claim every step in result { step.narrows(known) }
  claim every played: Tournament {
    every game: Game {
      every ending: Outcome {
        if known.allows(played) and all_hold(premises, played) and known.is_open_to(game, ending) {
          can_rule_out(known, premises, technique, game, ending)
            == any_rules_out(result, game, ending)
        }
      }
    }
  }

  named = naming.named_premises(known, premises)
  prove every played: Tournament {
    every game: Game {
      every ending: Outcome {
        every fewer: List<Premise> {
          if known.allows(played)
              and premise.says_all(named, fewer)
              and by_named(known, fewer, technique, game, ending) {
            by_named(known, named, technique, game, ending)
          }
        }
      }
    }
  } by {
    reasoning.names_still_rule_out(known, fewer, known, named, technique, game, ending)
  }

  if technique == :pooling {
    pooling_steps(known, named, :at_least) + pooling_steps(known, named, :at_most)
  } else {
    steps(known, named, :reading) + steps(known, named, :counting) + steps(known, named, :comparing)
  }
}

// Every step of this kind that adds to what's known. Naming is a means to the easier kinds, so its
// steps include theirs. Ask for it only when they've run out.
pub fn steps(known: Grid, premises: [Premise], technique: Technique) -> List<Step> {
  decreases (Int(technique), 1)
  claim every played: Tournament {
    if known.allows(played) and all_hold(premises, played) { all_sound(result, played) }
  }

  claim every step in result { not step.findings.is_empty() and step.narrows(known) }

  // They find only what this kind of reasoning can.
  claim every played: Tournament {
    every game: Game {
      every ending: Outcome {
        if known.allows(played)
            and all_hold(premises, played)
            and known.is_open_to(game, ending)
            and any_rules_out(result, game, ending) {
          can_rule_out(known, premises, technique, game, ending)
        }
      }
    }
  }

  // They miss none of it, though comparing leaves a player's own total to counting.
  claim every played: Tournament {
    every game: Game {
      every ending: Outcome {
        if known.allows(played)
            and all_hold(premises, played)
            and known.is_open_to(game, ending)
            and can_rule_out(known, premises, technique, game, ending) {
          any_rules_out(result, game, ending)
            or (technique == :comparing and can_rule_out(known, premises, :counting, game, ending))
        }
      }
    }
  }

  var found = match technique {
    :reading => premises.filter_map(given => reading_step(known, given))
    :counting => premises.filter_map(given => counting_step(known, given))
    :half_points => premises.filter_map(given => half_point_step(known, given))
    :comparing =>
      comparing_steps(known, premises, :at_least) + comparing_steps(known, premises, :at_most)
    :naming | :pooling => named_steps(known, premises, technique)
  }

  found.retain(step => not step.findings.is_empty())
  found
}

// Rules out what the steps do, but leaves any outcome that `kept` has.
fn apply(edit known: Grid, found: [Step], kept: Grid?) {
  claim known.size == old known.size
  claim known.has_same_padding(old known)
  claim every played: Tournament {
    if (old known).allows(played) and all_sound(found, played) { known.allows(played) }
  }

  claim if kept is some(floor) and (old known).includes(floor) { known.includes(floor) }

  claim every game: Game {
    every ending: Outcome {
      known.at(game).has(ending)
        == ((old known).at(game).has(ending)
          and (is_kept(kept, game, ending)
            or not (any_rules_out(found, game, ending)
              or any_rules_out(found, game.reversed(), ending.opposite()))))
    }
  }

  for step in found {
    spec before = known
    for index, finding in step.findings {
      invariant every game: Game {
        every ending: Outcome {
          known.at(game).has(ending)
            == (before.at(game).has(ending)
              and (is_kept(kept, game, ending)
                or not (rule_out(step.findings[..index], game, ending)
                  or rule_out(step.findings[..index], game.reversed(), ending.opposite()))))
        }
      }

      left = if kept is some(floor) {
        finding.left.union(floor.at(finding.game))
      } else {
        finding.left
      }

      known.set(finding.game, known.at(finding.game).intersection(left))
    }
  }
}

// The grid after all the steps of one kind.
fn advanced(known: Grid, premises: [Premise], technique: Technique, kept: Grid?) -> Grid {
  claim result.size == known.size and known.includes(result)
  claim result == known or any game: Game { result.at(game) != known.at(game) }
  claim if kept is some(floor) and known.includes(floor) { result.includes(floor) }
  claim every played: Tournament {
    if known.allows(played) and all_hold(premises, played) { result.allows(played) }
  }

  claim every played: Tournament {
    every game: Game {
      every ending: Outcome {
        if known.allows(played)
            and all_hold(premises, played)
            and known.at(game).has(ending)
            and not result.at(game).has(ending) {
          can_rule_out(known, premises, technique, game, ending)
            or can_rule_out(known, premises, technique, game.reversed(), ending.opposite())
        }
      }
    }
  }

  claim every played: Tournament {
    if known.allows(played)
        and all_hold(premises, played)
        and result == known
        and (technique != :comparing or is_spent(known, premises, :counting, kept)) {
      is_spent(known, premises, technique, kept)
    }
  }

  var after = known
  apply(edit after, steps(known, premises, technique), kept)
  proof if every game: Game { after.at(game) == known.at(game) } {
    grid.differs_at_a_game(after, known)
  }

  after
}

// How far the steps got, and the hardest kind that they needed.
pub data Reached { known: Grid, hardest: Technique }

// Takes steps until there are none left, and turns to a harder kind only when the easier ones are
// stuck. With `kept`, it doesn't get ahead of that grid: it rules out only what that has ruled out.
pub fn deduce(start: Grid, premises: [Premise], allowed: Technique, kept: Grid? = none) -> Reached {
  claim result.known.size == start.size
  claim every played: Tournament {
    if start.allows(played) and all_hold(premises, played) { result.known.allows(played) }
  }

  claim if kept is some(floor) and start.includes(floor) { result.known.includes(floor) }

  // It gets as far as the steps go and no further, and the hardest kind really was needed.
  claim start.includes(result.known) and Int(result.hardest) <= Int(allowed)
  claim every played: Tournament {
    if start.allows(played) and all_hold(premises, played) {
      (result.known.is_complete() or is_stuck(result.known, premises, allowed, kept))
        and leads_to(start, result.known, premises, result.hardest, played)
        and (kept is not none
          or result.hardest == :reading
          or needs(start, premises, result.hardest, played))
    }
  }

  techniques = allowed.and_easier()
  var known = start, hardest = Technique.reading, next = 0
  while next < techniques.size and not known.is_complete() {
    decreases (known.doubt(all_games(max_players)), techniques.size - next)
    invariant next >= 0 and start.includes(known) and Int(hardest) <= Int(allowed)
    invariant every played: Tournament {
      if start.allows(played) and all_hold(premises, played) { known.allows(played) }
    }

    invariant every played: Tournament {
      every tried: Technique {
        if start.allows(played) and all_hold(premises, played) and Int(tried) < next {
          is_spent(known, premises, tried, kept)
        }
      }
    }

    invariant every played: Tournament {
      if start.allows(played) and all_hold(premises, played) {
        leads_to(start, known, premises, hardest, played)
      }
    }

    invariant every played: Tournament {
      if start.allows(played)
          and all_hold(premises, played)
          and kept is none
          and hardest != :reading {
        needs(start, premises, hardest, played)
      }
    }

    technique = techniques[next]
    before = known
    known = advanced(before, premises, technique, kept)
    if known == before {
      next += 1
    } else {
      proof grid.less_doubt(before, known, all_games(max_players))
      spec used = hardest
      if Int(technique) > Int(hardest) { hardest = technique }
      next = 0
      prove every played: Tournament {
        if start.allows(played) and all_hold(premises, played) {
          leads_to(start, known, premises, hardest, played)
        }
      } by {
        reasoning.leads_further(start, before, known, premises, used, technique, hardest, played)
      }
    }
  }

  Reached { known, hardest }
}
