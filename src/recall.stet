// Decides what an explanation has to remind a pupil of. `known` is always the hint's basis.
import ./clue { Clue }
import ./comparing { Link }
import ./counting { Quota, Side }
import ./grid { Grid }
import ./grounds { is_underlined }
import ./naming { Alibi }
import ./outcome { any_outcome }
import ./premise { Premise }
import ./sheet { Sheet }
import ./tournament { Game, Player, games_of }

// Whether anything is known of the game that isn't a result in pen.
pub fn is_marked(known: Grid, paper: Sheet, game: Game) -> Bool {
  if known.is_settled(game) { paper.at(game) is :pencil(_) } else { known.at(game) != any_outcome }
}

// Those of the games whose marks an argument needs. `is_enough` says whether it still works on a
// grid with fewer marks.
fn games_needed(
  known: Grid,
  paper: Sheet,
  games: [Game],
  is_enough: fn(Grid) -> Bool,
) -> List<Game> {
  var fewer = known, needed = List<Game>()
  for game in games.filter(game => is_marked(known, paper, game)) {
    var without = fewer
    without.set(game, any_outcome)
    if is_enough(without) { fewer = without } else { needed.push(game) }
  }

  needed
}

pub fn games_for_quota(known: Grid, paper: Sheet, quota: Quota) -> List<Game> {
  findings = quota.findings(known)
  games_needed(known, paper, quota.games.filter(game => not known.is_settled(game)), fewer => {
    still_found = quota.findings(fewer)
    findings.all(finding => still_found.has(finding))
  })
}

// A limit needs marks only if it's read from the player's row.
pub fn games_for_limit(known: Grid, paper: Sheet, link: Link, side: Side) -> List<Game> {
  if link.given is not none { return [] }
  row = games_of(link.player, known.size)
  games_needed(known, paper, row, fewer => counting.limit(fewer, row, :points, side) == link.halves)
}

pub fn games_for_alibi(known: Grid, paper: Sheet, player: Player, alibi: Alibi) -> List<Game> {
  match alibi {
    :remark(_) => []
    :misfit(given) => {
      row = games_of(player, known.size)
      games_needed(known, paper, row, fewer => not naming.may_fit(fewer, given.fact, player))
    }
    :outscored(own, rival) =>
      [own, rival].flat_map(bound => games_for_limit(known, paper, bound.last, bound.side))
  }
}

// The games whose marks turn a remark such as "I didn't lose" into "I won".
pub fn games_for_remark(known: Grid, paper: Sheet, fact: Clue) -> List<Game> {
  if counting.quota_in(fact, known.size) is some(quota) {
    return games_for_quota(known, paper, quota)
  }

  if fact is :game(game, possible) and not known.at(game).has_all(possible) { [game] } else { [] }
}

// Keeps the first mention of each game, from either side.
fn once_each(games: [Game]) -> List<Game> {
  var found = List<Game>()
  for game in games {
    if not found.has(game.reversed()) { found.push_unique(game) }
  }

  found
}

// How a pupil can know what's known of some games. She can read some from her pencil marks. The
// others are underlined, and are grouped by the clues that they can be worked out from.
pub data Reminder { in_pencil: List<Game>, worked_out: List<(List<Premise>, List<Game>)> }

// Any marks that are needed to work out an underlined game are recalled too.
pub fn reminder(known: Grid, paper: Sheet, clues: [Clue], games: [Game]) -> Reminder {
  shown = games.filter(game => not is_underlined(known, paper, game))
  traced = once_each(games)
    .filter(game => is_underlined(known, paper, game))
    .map(game => (game, grounds.find(known, paper, clues, game)))
  by_premises = traced.group_by(((_, found)) => found.premises)
  Reminder {
    in_pencil: once_each(shown + traced.flat_map(((_, found)) => found.marks)),
    worked_out: by_premises.map((premises, alike) => (premises, alike.map(((game, _)) => game))),
  }
}
