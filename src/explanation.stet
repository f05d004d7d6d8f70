// Puts a hint into words. It reads the clues, the hint's own basis and the sheet, and nothing else.
import ./clue { Clue }
import ./comparing { Bound, Link }
import ./counting { Finding, Quota, Side }
import ./deduction { Reason }
import ./grid { Grid }
import ./hint { Hint }
import ./naming { Alibi, Naming }
import ./outcome { Outcome }
import ./pooling { Pool }
import ./premise { Premise }
import ./recall
import ./sheet { Sheet }
import ./tournament { Game, Player, games_of }
import ./wording { Child, points, series }

pub data Explanation {
  // The clues that it uses, in order.
  sources: List<Size> = [],
  paragraphs: List<Text>,
  conclusion: Text,
}

type Narrator {
  clues: [Clue],
  children: [Child],
  known: Grid,
  paper: Sheet,
  grounds_cited: List<Premise> = [],  // The clues named so far in place of underlined entries.
}

fn Narrator.name(self, player: Player) -> Text { @children[player].title }

fn Narrator.cite(self, given: Premise) -> Text {
  wording.clue_name(@clues, given.source, @children)
}

table qualifier(side: Side?) -> Str {
  none            => "exactly"
  some(:at_least) => "at least"
  some(:at_most)  => "at most"
}

table nouns(ending: Outcome) -> (Str, Str) {
  :win  => ("win", "wins")
  :draw => ("draw", "draws")
  :loss => ("loss", "losses")
}

fn counted(count: Int, ending: Outcome) -> Text {
  (one, many) = nouns(ending)
  if count == 0 { "no {many}" } else { count.with_noun(one, many) }
}

// As in "beat Davit and Elen, and didn't lose to Hayk or Sona".
fn Narrator.deeds(self, findings: [Finding]) -> Text {
  phrases = findings.group_by(finding => finding.left).map((left, alike) => {
    opponents = alike.map(finding => @name(finding.game.opponent))
    conjunction = if left.single() is none { "or" } else { "and" }
    "{wording.verb(left)} {series(opponents, conjunction)}"
  })

  phrases.join(", and ")
}

fn Narrator.results(self, findings: [Finding]) -> Text {
  by_player = findings.group_by(finding => finding.game.player)
  by_player.map((player, own) => "{@name(player)} {@deeds(own)}").join("; ")
}

fn Narrator.known_of(self, games: [Game]) -> Text {
  @results(games.map(game => Finding { game, left: @known.at(game) }))
}

// Recalls the pencil marks on these games, and says how to work out what's known of any that are
// underlined. Each sentence has a space before it.
fn Narrator.marks(edit self, games: [Game]) -> Text {
  reminder = recall.reminder(@known, @paper, @clues, games)
  var said = ""
  if not reminder.in_pencil.is_empty() {
    said.add(" You know that {@known_of(reminder.in_pencil)}.")
  }

  for (premises, alike) in reminder.worked_out {
    names = series(premises.map(given => @cite(given)))
    said.add(" From {names}, you can work out that {@known_of(alike)}.")
    @grounds_cited.extend(premises)
  }

  said
}

// Adds the marks to a sentence about what the sheet shows. That counts a lone mark as a result, and
// would look false if it came first.
fn Narrator.with_marks(edit self, sentence: Str, games: [Game]) -> Text {
  marks = @marks(games)
  if games.any(game => @known.is_settled(game)) {
    "{marks.trim_start()} {sentence}"
  } else {
    sentence + marks
  }
}

fn Narrator.open_in(self, quota: Quota) -> List<Game> {
  quota.games.filter(game => not @known.is_settled(game))
}

// Takes the settled games away from a quota, and says what's left for the open ones. `lead` begins
// the sentence, and `open` names those games.
fn Narrator.remainder(edit self, lead: Str, quota: Quota, open: Str) -> Text {
  settled = quota.games.filter_map(game => @known.at(game).single())
  so_far = settled.sum(ending => quota.measure.value(ending))
  rest = quota.amount - so_far
  (shown, needed) = match quota.measure {
    :points => (points(so_far), points(rest))
    :games(ending) => (counted(so_far, ending), counted(rest, ending))
  }

  demand = if rest == 0 { "can't add any" } else { "must add {qualifier(quota.side)} {needed}" }
  lone =
    quota.games.filter(game => @known.is_settled(game) and recall.is_marked(@known, @paper, game))
  @with_marks(
    "{lead} {shown}, so {open} {demand}.",
    lone + recall.games_for_quota(@known, @paper, quota),
  )
}

fn Narrator.open_games(self, quota: Quota) -> Text {
  "the {@open_in(quota).size.with_noun("open game", "open games")}"
}

fn Narrator.row_remainder(edit self, quota: Quota) -> Text {
  child = @children[quota.games[0].player]
  opponents = @open_in(quota).map(game => @name(game.opponent))
  noun = if opponents.size == 1 { "game" } else { "games" }
  open = "{child.possessive} {noun} with {series(opponents)}"
  @remainder("{child.title}'s row shows", quota, open)
}

fn Narrator.statement(self, given: Premise) -> Text {
  fact = match given.fact {
    :total(player, halves) => return "{@name(player)}'s total is {wording.score(halves)}."
    :game(game, left) => @results([Finding { game, left }])
    :tally(player, ending, count) => "{@name(player)} had {counted(count, ending)}"
    :draws(count) => "the tournament had {counted(count, :draw)}"
    else => panic("only a result or a sum can be read or counted")
  }

  "By {@cite(given)}, {fact}."
}

fn Narrator.link(edit self, link: Link, side: Side) -> Text {
  limit = "{@name(link.player)} scored {qualifier(side)} {points(link.halves)}"
  given = link.given else {
    marks = @marks(recall.games_for_limit(@known, @paper, link, side))
    return "{marks} By {@children[link.player].possessive} row, {limit}.".trim_start()
  }

  match given.fact {
    :total(_, _) => @statement(given)
    :placed(player, place) => "Since {@name(player)} came {place.name}, {limit}."
    else => "So by {@cite(given)}, {limit}."
  }
}

fn Narrator.bound(edit self, bound: Bound) -> Text {
  bound.links().map(link => @link(link, bound.side)).join(" ")
}

fn Narrator.half_point(edit self, given: Premise) -> Text {
  :total(player, halves) = given.fact else panic("half points are read from a total")
  games = games_of(player, @known.size)
  draws = games.count(game => @known.at(game).single() == :draw)
  parity = if halves % 2 == 1 {
    "The ½ takes an odd number of draws"
  } else {
    "A whole number takes an even number of draws, or none"
  }

  row = "{@children[player].possessive} row shows {counted(draws, :draw)}"
  shown = @with_marks(
    "{parity}, and {row}.",
    games.filter(game => recall.is_marked(@known, @paper, game)),
  )
  "{shown} Only one more game could be a draw."
}

fn Narrator.pool(edit self, pool: Pool) -> List<Text> {
  names = series(pool.members.map(bound => @name(bound.last.player)))
  halves = pool.members.sum(bound => bound.last.halves)
  together = "Together, {names} scored {qualifier(pool.quota.side)} {points(halves)}."
  among = points(halves - pool.quota.amount)

  // One member's limit may have been argued on the way to another's.
  argued =
    pool.members.filter(bound => not pool.members.any(other => other.earlier.has(bound.last)))
  [
    argued.map(bound => @bound(bound)).join(" "),
    "{together} Playing each other gave them {among}, whatever the results.",
    @remainder("Against the rest, their rows show", pool.quota, @open_games(pool.quota)),
  ]
}

fn Narrator.reason(edit self, reason: Reason) -> List<Text> {
  match reason {
    :stated(given) => [
      @statement(given) + @marks(recall.games_for_remark(@known, @paper, given.fact)),
    ]
    :counted(given, quota) if given.fact is :draws(_) => [
      @statement(given),
      @remainder("Counting each game once, the sheet shows", quota, @open_games(quota)),
    ]
    :counted(given, quota) => [@statement(given), @row_remainder(quota)]
    :half_point(given) => [@statement(given), @half_point(given)]
    :compared(bound) => [@bound(bound), @row_remainder(bound.quota(@known.size))]
    :pooled(pool) => @pool(pool)
  }
}

fn Narrator.own_score(self, bound: Bound) -> Text {
  limit = if bound.last.given is none { "{qualifier(bound.side)} " } else { "" }
  "{limit}{wording.score(bound.last.halves)}"
}

fn Narrator.alibi(self, player: Player, alibi: Alibi) -> Text {
  match alibi {
    :remark(lead) => {
      (rival, relation) = if lead.leader == player {
        (lead.trailer, "ahead of")
      } else {
        (lead.leader, "behind")
      }

      "{if lead.halves == 0 { "level with" } else { relation }} {@name(rival)}"
    }
    :misfit(given) if given.fact is :place_game(speaker, _, _) and speaker == player =>
      "made {@cite(given)}"
    :misfit(given) => "the results so far don't fit {@cite(given)}"
    :outscored(own, rival) =>
      "has {@own_score(own)}, and {@name(rival.last.player)} has {@own_score(rival)}"
  }
}

fn Narrator.naming(edit self, found: Naming) -> Text {
  by_words = found.alibis.group_by(((player, alibi)) => @alibi(player, alibi))
  lines = by_words.map((words, alike) => {
    "Not {series(alike.map(((player, _)) => @name(player)), "or")}: {words}.\n"
  })

  marked = found.alibis.flat_map(
    ((player, alibi)) => recall.games_for_alibi(@known, @paper, player, alibi)
  )
  "Who came {found.place.name}?{@marks(marked)}\n{lines.join("")}So it was {@name(found.player)}."
}

fn premises_of_bounds(bounds: [Bound]) -> List<Premise> {
  bounds.flat_map(bound => bound.links().filter_map(link => link.given))
}

fn premises_of_reason(reason: Reason) -> List<Premise> {
  match reason {
    :stated(given) | :counted(given, _) | :half_point(given) => [given]
    :compared(bound) => premises_of_bounds([bound])
    :pooled(pool) => premises_of_bounds(pool.members)
  }
}

fn premises_of_naming(found: Naming) -> List<Premise> {
  found.alibis.flat_map(((_, alibi)) => match alibi {
    :remark(lead) => [lead.given]
    :misfit(given) => [given]
    :outscored(own, rival) => premises_of_bounds([own, rival])
  })
}

pub fn explain(found: Hint, paper: Sheet, clues: [Clue], children: [Child]) -> Explanation {
  var narrator = Narrator { clues, children, known: found.basis, paper }
  conclusion = "{narrator.results(found.findings)}."
  :step(_, reason) = found.argument else {
    mark = narrator.marks(found.findings.map(finding => finding.game))
    return Explanation {
      paragraphs: ["One of your games has only one pencil mark left.{mark}"],
      conclusion,
    }
  }

  used = premises_of_reason(reason)
  names = naming.namings(found.basis, premise.from_clues(clues))
    .filter(name => used.any(given => given.named == name.place))
  paragraphs = names.map(name => narrator.naming(name)) + narrator.reason(reason)
  cited = used + names.flat_map(premises_of_naming) + narrator.grounds_cited
  var sources = cited.map(given => given.source).sorted()
  sources.dedup()
  Explanation { sources, paragraphs, conclusion }
}
