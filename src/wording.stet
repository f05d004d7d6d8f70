// The children's names, and their remarks in words.
import random { Rng }
import ./clue { Clue, Place }
import ./outcome { Outcome, Outcomes }
import ./tournament { Game, PlayerCount }

// No two names have the same initial, so they're easy to tell apart in the table's heading.
pub table Child | title: Str | possessive: Str {
  ani           | "Ani"      | "her"
  davit         | "Davit"    | "his"
  elen          | "Elen"     | "her"
  gayane        | "Gayane"   | "her"
  hayk          | "Hayk"     | "his"
  koryun        | "Koryun"   | "his"
  lilit         | "Lilit"    | "her"
  mariam        | "Mariam"   | "her"
  narek         | "Narek"    | "his"
  ruben         | "Ruben"    | "his"
  sona          | "Sona"     | "her"
  tigran        | "Tigran"   | "his"
  vahe          | "Vahe"     | "his"
  zara          | "Zara"     | "her"
}

// Returns a child for each row of the table, in alphabetical order.
pub fn choose_children(size: PlayerCount, edit rng: Rng) -> List<Child> {
  rng.sample(Child.all, size).sorted_by(child => Int(child))
}

// A score as it's written in a table, such as 2½.
pub fn score(halves: Int) -> Text {
  require halves >= 0

  if halves == 1 { "½" } else if halves % 2 == 1 { "{halves / 2}½" } else { "{halves / 2}" }
}

pub fn points(halves: Int) -> Text {
  match halves {
    1 => "half a point"
    2 => "1 point"
    else => "{score(halves)} points"
  }
}

// Joins items as in "a, b and c".
pub fn series(items: [Text], conjunction: Str = "and") -> Text {
  if items.size < 2 { return items.join("") }
  "{items[..items.size - 1].join(", ")} {conjunction} {items[items.size - 1]}"
}

// What a player did to an opponent, if that much is known.
pub fn verb(possible: Outcomes) -> Str {
  match (possible.win, possible.draw, possible.loss) {
    (true, false, false) => "beat"
    (false, true, false) => "drew with"
    (false, false, true) => "lost to"
    (false, true, true) => "didn't beat"
    (true, false, true) => "didn't draw with"
    (true, true, false) => "didn't lose to"
    (true, true, true) => "played"
    (false, false, false) => panic("every game had some outcome")
  }
}

table past_tense(ending: Outcome) -> Str {
  :win  => "won"
  :draw => "drew"
  :loss => "lost"
}

fn tally(ending: Outcome, count: Int) -> Text {
  if count == 0 { return "never {past_tense(ending)}" }
  "{past_tense(ending)} exactly {count.with_noun("game", "games")}"
}

table holder(place: Place) -> Str {
  :first => "winner"
  :last  => "one who came last"
}

// A remark that isn't about its speaker is anonymous. With a name beside "The winner never drew", a
// pupil would take it that the speaker didn't win.
pub data Remark { speaker: Text = "Someone", words: Text }

// Returns none for a total, which is written on the sheet.
pub fn remark(said: Clue, children: [Child]) -> Remark? {
  (speaker, words) = match said {
    :total(_, _) => return none
    :draws(0) => return Remark { words: "There were no draws in the whole tournament." }
    :draws(count) => return Remark {
      words: "Exactly {count.with_noun("game was", "games were")} drawn in the whole tournament.",
    }
    :place_tally(place, ending, count) => return Remark {
      words: "The {holder(place)} {tally(ending, count)}.",
    }
    :game(game, possible) => (game.player, "I {verb(possible)} {children[game.opponent].title}.")
    :tally(player, ending, count) => (player, "I {tally(ending, count)}.")
    :margin(player, friend, 0) =>
      (player, "My friend {children[friend].title} and I finished level.")
    :margin(player, other, halves) =>
      (player, "I finished exactly {points(halves)} ahead of {children[other].title}.")
    :ahead(player, other) => (player, "I finished ahead of {children[other].title}.")
    :placed(player, :first) => (player, "I won the tournament, ahead of everyone!")
    :placed(player, :last) => (player, "I came last, behind everyone.")
    :place_game(player, place, ending) =>
      (player, "I {verb(Outcomes.only(ending))} the {holder(place)}.")
  }

  Remark { speaker: children[speaker].title, words }
}

// How to point the pupil to a clue. Remarks come first in a puzzle, so they're numbered from 1.
pub fn clue_name(clues: [Clue], source: Size, children: [Child]) -> Text {
  if clues[source] is :total(player, _) {
    "{children[player].title}'s total"
  } else {
    "remark {source + 1}"
  }
}

pub fn clue_names(clues: [Clue], sources: [Size], children: [Child]) -> Text {
  series(sources.map(source => clue_name(clues, source, children)))
}

pub fn game_name(game: Game, children: [Child]) -> Text {
  "{children[game.player].title} against {children[game.opponent].title}"
}

pub fn hint_count(count: Size) -> Text {
  if count == 0 { "no hints" } else { count.with_noun("hint", "hints") }
}
