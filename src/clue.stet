// What a clue can say about a tournament, and what that means.
import ./outcome { Outcome, Outcomes }
import ./tournament { Game, Player, PlayerCount, Tournament, all_games, games_of, players }

// The two ends of the standings. A place that's shared is nobody's.
pub type Place = first | last

// Points are in halves.
pub type Clue =
  | total(Player, halves: Int)
  | game(Game, Outcomes)                     // "I didn't lose to Aram."
  | tally(Player, Outcome, count: Int)       // "I won exactly two games."
  | draws(count: Int)                        // "Just one game was drawn."
  | margin(Player, Player, halves: Int)      // "I finished a point ahead of Ani", or "level".
  | ahead(Player, Player)                    // "I finished ahead of Ani."
  | placed(Player, Place)                    // "I won the tournament."
  | place_tally(Place, Outcome, count: Int)  // "The winner never drew."
  | place_game(Player, Place, Outcome)       // "I beat the winner."

// The place that the clue speaks of without saying whose it is.
pub fn Clue.unnamed_place(self) -> Place? {
  if self is :place_tally(place, _, _) | :place_game(_, place, _) { place } else { none }
}

// Whether everyone that the clue names is in a tournament of this size.
pub fn Clue.is_among(self, size: PlayerCount) -> Bool {
  match self {
    :total(player, _) | :tally(player, _, _) | :placed(player, _) | :place_game(player, _, _) =>
      player < size
    :game(game, _) => game.is_among(size)
    :margin(leader, trailer, _) | :ahead(leader, trailer) => leader < size and trailer < size
    :draws(_) | :place_tally(_, _, _) => true
  }
}

pub fn has_place(played: Tournament, player: Player, place: Place) -> Bool {
  player < played.size
    and players(played.size).all(
      other => other == player or match place {
        :first => played.score(player) > played.score(other)
        :last => played.score(player) < played.score(other)
      }
    )
}

pub fn holder(played: Tournament, place: Place) -> Player? {
  players(played.size).first_where(player => has_place(played, player, place))
}

pub fn Clue.is_true_of(self, played: Tournament) -> Bool {
  claim never panics

  match self {
    :total(player, halves) => played.score(player) == halves
    :game(game, possible) => possible.has(played.at(game))
    :tally(player, ending, count) => played.tally(player, ending) == count
    :draws(count) => played.sum(all_games(played.size), :games(:draw)) == count
    :margin(leader, trailer, halves) => played.score(leader) - played.score(trailer) == halves
    :ahead(leader, trailer) => played.score(leader) > played.score(trailer)
    :placed(player, place) => has_place(played, player, place)
    :place_tally(place, ending, count) =>
      holder(played, place) is some(player) and played.tally(player, ending) == count
    :place_game(player, place, ending) => holder(played, place) is some(opponent)
      and Game.between(player, opponent) is some(game)
      and played.at(game) == ending
  }
}

// A tournament has unused rows if it's small, and a clue doesn't depend on those.
pub proof fn depends_only_on_results(said: Clue, a: Tournament, b: Tournament) {
  require said.is_among(a.size), a.has_same_results(b)
  claim said.is_true_of(a) == said.is_true_of(b)

  prove every player in 0..a.size { a.score(player) == b.score(player) } by {
    tournament.same_sums(a, b, games_of(player, a.size), :points)
  }

  tournament.same_sums(a, b, all_games(a.size), :games(:draw))
  prove every player in 0..a.size {
    every ending: Outcome { a.tally(player, ending) == b.tally(player, ending) }
  } by {
    tournament.same_sums(a, b, games_of(player, a.size), :games(ending))
  }

  prove every player in 0..a.size {
    every place: Place { has_place(a, player, place) == has_place(b, player, place) }
  }

  prove every place: Place { holder(a, place) == holder(b, place) }
  if said is :place_game(player, place, _)
      and holder(a, place) is some(opponent)
      and Game.between(player, opponent) is some(game) {
    prove holder(b, place) == opponent and game.is_among(a.size)
    prove a.at(game) == b.at(game)
  }
}
