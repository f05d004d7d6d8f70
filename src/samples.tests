// Short ways to write tournaments and grids in tests.
import ./grid { Grid }
import ./outcome { Outcome, Outcomes, any_outcome }
import ./tournament { Game, Player, PlayerCount, Tournament, all_games }

pub fn game(player: Player, opponent: Player) -> Game { Game { player, opponent } }

// Reads letters such as "wd", or "?" for any outcome.
pub fn outcomes(letters: Str) -> Outcomes {
  if letters == "?" { return any_outcome }
  Outcomes { win: letters.has('w'), draw: letters.has('d'), loss: letters.has('l') }
}

// Reads the cells above the diagonal, with a slash between rows, as in "w ? / dl".
pub fn grid_of(rows: Str) -> Grid {
  var known = Grid.blank(rows.count("/") + 2)
  cells = rows.words().filter(word => word != "/")
  for index, each_game in all_games(known.size) { known.set(each_game, outcomes(cells[index])) }
  known
}

pub fn tournament_of(rows: Str) -> Tournament {
  [played] = completions(grid_of(rows)) else panic("a game is still open")
  played
}

// Lists every way to fill in a grid, with no reasoning at all.
pub fn completions(known: Grid) -> List<Tournament> {
  var found: List<Tournament> = [Tournament.all_drawn(known.size)]
  for each_game in all_games(known.size) {
    possible = Outcome.all.filter(ending => known.at(each_game).has(ending))
    found = found.flat_map(played => possible.map(ending => {
      var next = played
      next.set(each_game, ending)
      next
    }))
  }

  found
}
