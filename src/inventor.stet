// Invents a tournament, smudges its sheet and chooses the children's remarks.
import random { Rng }
import ./clue { Clue, Place }
import ./grade { Grade }
import ./grid { Grid }
import ./outcome { Outcome, Outcomes }
import ./puzzle { Puzzle }
import ./tournament { PlayerCount, Tournament, all_games, games_of, players }

// Fewer make a dull story, and more don't fit on the screen.
const min_remarks = 2
const max_remarks = 6

// How many remarks a puzzle starts with, before those that it can do without are dropped.
const remarks_tried = 14

const draw_chance = 0.3

fn play(size: PlayerCount, edit rng: Rng) -> Tournament {
  var played = Tournament.all_drawn(size)
  for game in all_games(size) {
    if not rng.chance(draw_chance) {
      played.set(game, if rng.chance(0.5) { :win } else { :loss })
    }
  }

  played
}

// Everything that the children could truthfully say.
fn true_remarks(played: Tournament) -> List<Clue> {
  var found: List<Clue> = [:draws(played.sum(all_games(played.size), :games(:draw)))]
  for player in players(played.size) {
    for ending in Outcome.all {
      found.push(:tally(player, ending, played.tally(player, ending)))
    }

    for game in games_of(player, played.size) {
      for ending in Outcome.all {
        if ending != played.at(game) { found.push(:game(game, Outcomes.except(ending))) }
      }

      halves = played.score(player) - played.score(game.opponent)
      if halves > 0 { found.push(:ahead(player, game.opponent)) }
      if 0 <= halves <= 2 { found.push(:margin(player, game.opponent, halves)) }
    }
  }

  for place in Place.all {
    player = clue.holder(played, place) else continue
    found.push(:placed(player, place))
    for ending in Outcome.all {
      found.push(:place_tally(place, ending, played.tally(player, ending)))
    }

    for game in games_of(player, played.size) {
      found.push(:place_game(game.opponent, place, played.at(game.reversed())))
    }
  }

  found
}

// How likely a remark is to be tried. This favors the striking ones, and the kinds that are scarce.
fn appeal(remark: Clue) -> F64 {
  match remark {
    :total(_, _) | :game(_, _) => 0.3
    :ahead(_, _) => 1.5
    :tally(_, _, count) => if count == 0 { 4.0 } else { 1.0 }
    :margin(_, _, halves) => if halves == 0 { 4.0 } else { 1.5 }
    :place_game(_, _, _) => 2.0
    :place_tally(_, _, count) => if count == 0 { 8.0 } else { 2.0 }
    :draws(_) | :placed(_, _) => 4.0
  }
}

fn choose_remarks(played: Tournament, edit rng: Rng) -> List<Clue> {
  var unused = true_remarks(played), chosen = List<Clue>()
  while chosen.size < remarks_tried and rng.weighted(unused.map(appeal)) is some(index) {
    chosen.push(unused.swap_remove(index))
  }

  // "I won" would give away who "the winner" is.
  chosen.filter(
    remark => not (remark is :placed(_, place)
      and chosen.any(other => other.unnamed_place() == place))
  )
}

// Returns none if this tournament doesn't make a puzzle of this grade.
fn attempt(level: Grade, edit rng: Rng) -> Puzzle? {
  claim if result is some(made) {
    made.hardest == level.technique and made.legible.size == level.size
  }

  played = play(level.size, edit rng)
  var legible = Grid.blank(level.size)
  for game in rng.sample(all_games(level.size), level.results) {
    legible.set(game, Outcomes.only(played.at(game)))
  }

  totals = rng.sample(players(level.size), level.totals)
    .sorted()
    .map(player => Clue.total(player, played.score(player)))
  remarks = choose_remarks(played, edit rng)
  var best = try Puzzle.of(played, legible, remarks + totals, level.technique)
  for remark in remarks {
    others = best.clues.filter(other => other != remark)
    if Puzzle.of(played, legible, others, level.technique) is some(leaner) { best = leaner }
  }

  fits = min_remarks <= best.clues.size - totals.size <= max_remarks
  if fits and best.hardest == level.technique { best } else { none }
}

// The remarks come first among the clues, and the totals after them.
pub fn invent(level: Grade, edit rng: Rng) -> Puzzle {
  claim result.hardest == level.technique and result.legible.size == level.size

  loop {
    if attempt(level, edit rng) is some(made) { return made }
  }
}
