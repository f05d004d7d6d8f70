// Reads the phrases of an explanation back. It uses none of the code that writes them.
import ./outcome { Outcome, Outcomes }
import ./tournament { Game, Player }
import ./wording { Child }

// Something is wrong with an explanation.
pub data Objection { why: Text }

pub fn insist(holds: Bool, why: Str) {
  if not holds { fail Objection { why } }
}

// Returns what stands in place of each _ in the template, or nothing if the text doesn't fit it.
pub fn gaps(text: Str, template: Str) -> List<Text> {
  pieces = template.split('_').list()
  var rest = text.strip_prefix(pieces[0]) else return []
  var found = List<Text>()
  for piece in pieces[1..] {
    if piece.is_empty() { return found + [rest] }
    (gap, some(after)) = rest.cut_text(piece) else return []
    found.push(gap)
    rest = after
  }

  if rest.is_empty() { found } else { [] }
}

pub fn sentences(paragraph: Str) -> List<Text> {
  paragraph
    .replace("?", ".")
    .replace("\n", " ")
    .trim_suffix(".")
    .split_text(". ")
    .list()
    .map(sentence => "{sentence}")
}

pub fn number(digits: Str) -> Int {
  digits.parse_digits(10) else fail Objection { why: "{digits} isn't a number" }
}

// Reads "2½", "2½ points" or "half a point".
pub fn halves(amount: Str) -> Int {
  if amount == "half a point" or amount == "½" { return 1 }
  figure = amount.trim_suffix(" points").trim_suffix(" point")
  if figure.strip_suffix("½") is some(whole) { 2 * number(whole) + 1 } else { 2 * number(figure) }
}

// Points in halves, or else a number of games that had the `counted` outcome.
pub data Amount { counted: Outcome? = none, size: Int }

// Reads "no draws", "1 win" or "2½ points".
pub fn amount(phrase: Str) -> Amount {
  for (counted, noun) in [(Outcome.win, "win"), (Outcome.draw, "draw"), (Outcome.loss, "loss")] {
    if phrase.cut_text(" {noun}") is (count, some(_)) {
      return Amount { counted, size: if count == "no" { 0 } else { number(count) } }
    }
  }

  Amount { size: halves(phrase) }
}

pub data Range { least: Int = 0, most: Int = 99 }

pub fn Range.exactly(value: Int) -> Range { Range { least: value, most: value } }

pub fn Range.has(self, value: Int) -> Bool { @least <= value <= @most }

pub fn Range.has_all(self, other: Range) -> Bool { @least <= other.least and other.most <= @most }

// Reads an amount with "at least", "at most", "exactly" or nothing before it.
pub fn range(phrase: Str) -> (Outcome?, Range) {
  said = amount(phrase.trim_prefix("at least ").trim_prefix("at most ").trim_prefix("exactly "))
  if phrase.starts_with("at least") { return (said.counted, Range { least: said.size }) }
  if phrase.starts_with("at most") { return (said.counted, Range { most: said.size }) }
  (said.counted, Range.exactly(said.size))
}

pub fn player(children: [Child], name: Str) -> Player {
  children.find_where(child => child.title == name)
    else fail Objection { why: "{name} didn't play" }
}

// Reads "Ani, Davit and Elen", or the same with "or".
pub fn players(children: [Child], names: Str) -> List<Player> {
  names
    .replace(" and ", ", ")
    .replace(" or ", ", ")
    .split_text(", ")
    .list()
    .map(name => player(children, name))
}

const verbs: [(Str, Outcomes); 6] = [
  ("beat ", Outcomes { win: true }),
  ("drew with ", Outcomes { draw: true }),
  ("lost to ", Outcomes { loss: true }),
  ("didn't beat ", Outcomes { draw: true, loss: true }),
  ("didn't draw with ", Outcomes { win: true, loss: true }),
  ("didn't lose to ", Outcomes { win: true, draw: true }),
]

// Reads "Ani beat Davit and Elen, and didn't lose to Hayk; Sona drew with Zara".
pub fn results(children: [Child], phrase: Str) -> List<(Game, Outcomes)> {
  var found = List<(Game, Outcomes)>()
  for clause in phrase.split_text("; ") {
    [name, deeds] = gaps(clause, "_ _") else fail Objection { why: "{clause} has no verb" }
    for deed in deeds.split_text(", and ") {
      (verb, possible) = verbs.first_where(((words, _)) => deed.starts_with(words))
        else fail Objection { why: "{deed} isn't a result" }

      // "Didn't beat Ani and Elen" could mean that one of them was beaten.
      insist(not deed.contains(if verb.starts_with("didn't") { " and " } else { " or " }), "vague")
      for opponent in players(children, deed.trim_prefix(verb)) {
        found.push((Game { player: player(children, name), opponent }, possible))
      }
    }
  }

  found
}

expect gaps("Ani's total is 2", "_'s total is _") == ["Ani", "2"]
expect gaps("Ani's total is 2", "_'s row _").is_empty()
expect sentences("Who came last?\nNot Ani: behind Elen.\nSo it was Hayk.").size == 3
expect ["½", "half a point", "1 point", "2½ points", "3"].map(halves) == [1, 1, 2, 5, 6]
expect range("at most 2 losses") == (:loss, Range { most: 2 })

expect results([:ani, :davit, :elen], "Elen beat Ani, and didn't lose to Davit") == [
  (Game { player: 2, opponent: 0 }, Outcomes { win: true }),
  (Game { player: 2, opponent: 1 }, Outcomes { win: true, draw: true }),
]
