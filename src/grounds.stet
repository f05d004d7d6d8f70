// Finds what lets a pupil work out the part of an underlined entry that a hint takes as known.
import ./clue { Clue }
import ./deduction { Technique, deduce }
import ./grid { Grid }
import ./premise { Premise, all_hold }
import ./sheet { Sheet }
import ./tournament { Game, Tournament, all_games, max_players }

// Whether the sheet says more about this game than a hint with this basis takes as known.
pub fn is_underlined(basis: Grid, paper: Sheet, game: Game) -> Bool {
  basis.at(game) != paper.at(game).possible()
}

// Some clues, and the games whose pencil marks are needed with them.
pub data Grounds { premises: List<Premise>, marks: List<Game> }

// Whether the tournament has the results in pen, and fits these marks, apart from any underlined.
spec fn fits(played: Tournament, basis: Grid, paper: Sheet, marks: [Game]) -> Bool {
  played.size == basis.size and every game: Game {
    if (paper.at(game) is :ink(_) or marks.has(game)) and not is_underlined(basis, paper, game) {
      paper.at(game).possible().has(played.at(game))
    }
  }
}

// A search for the grounds of what `basis` says of `game`, by steps up to `technique`.
type Search { basis: Grid, paper: Sheet, game: Game, technique: Technique }

// The steps stay within the basis, so they can't go by way of the hint's own conclusion.
fn Search.is_met_by(self, premises: [Premise], marks: [Game]) -> Bool {
  claim every played: Tournament {
    if result and fits(played, @basis, @paper, marks) and all_hold(premises, played) {
      @basis.at(@game).has(played.at(@game))
    }
  }

  var start = Grid.blank(@basis.size)
  for game in all_games(@basis.size) {
    invariant every played: Tournament {
      if fits(played, @basis, @paper, marks) { start.allows(played) }
    }

    is_wanted = @paper.at(game) is :ink(_) or marks.has(game)
    if is_wanted and not is_underlined(@basis, @paper, game) { start.set(game, @basis.at(game)) }
  }

  deduce(start, premises, @technique, @basis).known.at(@game) == @basis.at(@game)
}

// Returns none unless these are enough. Leaves out the marks that aren't needed.
fn Search.grounds_in(self, premises: [Premise], marks: [Game]) -> Grounds? {
  claim every played: Tournament {
    if result is some(found)
        and fits(played, @basis, @paper, found.marks)
        and all_hold(found.premises, played) {
      @basis.at(@game).has(played.at(@game))
    }
  }

  if not @is_met_by(premises, marks) { return none }
  var needed = copy marks
  for mark in marks {
    fewer = needed.filter(other => other != mark)
    if @is_met_by(premises, fewer) { needed = fewer }
  }

  Grounds { premises, marks: needed }
}

// Every way to choose so many of the premises, each in their order.
fn choices(premises: [Premise], count: Int) -> List<List<Premise>> {
  if count == 0 { return [[]] }
  var found = List<List<Premise>>()
  for index, first in premises {
    for rest in choices(premises[index + 1..], count - 1) { found.push([first] + rest) }
  }

  found
}

// Prefers the easiest kind of step, then the fewest clues, and then few pencil marks.
pub fn find(basis: Grid, paper: Sheet, clues: [Clue], game: Game) -> Grounds {
  claim every played: Tournament {
    if fits(played, basis, paper, result.marks) and all_hold(result.premises, played) {
      basis.at(game).has(played.at(game))
    }
  }

  premises = premise.from_clues(clues)
  marks = all_games(basis.size).filter(marked => paper.at(marked) is :pencil(_))
  searches = Technique.all.map(technique => Search { basis, paper, game, technique })
  search = searches.first_where(tried => tried.is_met_by(premises, marks))
    else panic("steps reached the basis, and knowing more never takes a step away")
  for count in 1..=premises.size {
    enough = choices(premises, count).filter_map(chosen => search.grounds_in(chosen, marks))
    if enough.min_by(found => found.marks.size) is some(best) { return best }
  }

  panic("all the clues were enough")
}
