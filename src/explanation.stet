// Puts a hint into words. It reads the clues, the hint's own basis and the sheet, and nothing else.
import ./clue { Clue }
import ./comparing { Bound, Link }
import ./counting { Finding, Quota, Side }
import ./deduction { Reason }
import ./grid { Grid }
import ./hint { Hint }
import ./naming { Alibi, Naming }
import ./outcome { Outcome }
import ./pooling { Pool }
import ./premise { Premise }
import ./recall
import ./sheet { Sheet }
import ./tournament { Game, Player, games_of }
import ./wording { Child, points, series }

pub data Explanation {
  // The clues that it uses, in order.
  sources: List<Size> = [],
  paragraphs: List<Text>,
  conclusion: Text,
}

// Some sentences, or none, and the clues that they rest on.
data Passage { text: Text, premises: List<Premise> = [] }

fn say(take text: Text, take premises: List<Premise> = []) -> Passage { Passage { text, premises } }

fn joined(passages: [Passage], separator: Str = " ") -> Passage {
  texts = passages.map(passage => passage.text).filter(text => not text.is_empty())
  say(texts.join(separator), passages.flat_map(passage => passage.premises))
}

type Narrator { clues: [Clue], children: [Child], known: Grid, paper: Sheet }

fn Narrator.name(self, player: Player) -> Text { @children[player].title }

fn Narrator.cite(self, given: Premise) -> Text {
  wording.clue_name(@clues, given.source, @children)
}

table qualifier(side: Side?) -> Str {
  none            => "exactly"
  some(:at_least) => "at least"
  some(:at_most)  => "at most"
}

table nouns(ending: Outcome) -> (Str, Str) {
  :win  => ("win", "wins")
  :draw => ("draw", "draws")
  :loss => ("loss", "losses")
}

fn counted(count: Int, ending: Outcome) -> Text {
  (one, many) = nouns(ending)
  if count == 0 { "no {many}" } else { count.with_noun(one, many) }
}

// As in "beat Davit and Elen, and didn't lose to Hayk or Sona".
fn Narrator.deeds(self, findings: [Finding]) -> Text {
  phrases = findings.group_by(finding => finding.left).map((left, alike) => {
    opponents = alike.map(finding => @name(finding.game.opponent))
    conjunction = if left.single() is none { "or" } else { "and" }
    "{wording.verb(left)} {series(opponents, conjunction)}"
  })

  phrases.join(", and ")
}

fn Narrator.results(self, findings: [Finding]) -> Text {
  by_player = findings.group_by(finding => finding.game.player)
  by_player.map((player, own) => "{@name(player)} {@deeds(own)}").join("; ")
}

fn Narrator.known_of(self, games: [Game]) -> Text {
  @results(games.map(game => Finding { game, left: @known.at(game) }))
}

// Recalls the pencil marks on these games, and says how to work out what's known of any that are
// underlined.
fn Narrator.reminder(self, games: [Game]) -> Passage {
  found = recall.reminder(@known, @paper, @clues, games)
  var said = List<Passage>()
  if not found.in_pencil.is_empty() {
    said.push(say("You know that {@known_of(found.in_pencil)}."))
  }

  for (premises, alike) in found.worked_out {
    names = series(premises.map(given => @cite(given)))
    said.push(say("From {names}, you can work out that {@known_of(alike)}.", premises))
  }

  joined(said)
}

// Adds a reminder to a sentence about what the sheet shows. That counts a lone mark as a result,
// and would look false if it came first.
fn Narrator.with_reminder(self, sentence: Str, games: [Game]) -> Passage {
  if games.any(game => @known.is_settled(game)) {
    joined([@reminder(games), say(sentence)])
  } else {
    joined([say(sentence), @reminder(games)])
  }
}

fn Narrator.open_in(self, quota: Quota) -> List<Game> {
  quota.games.filter(game => not @known.is_settled(game))
}

// Takes the settled games away from a quota, and says what's left for the open ones. `lead` begins
// the sentence, and `open` names those games.
fn Narrator.remainder(self, lead: Str, quota: Quota, open: Str) -> Passage {
  settled = quota.games.filter_map(game => @known.at(game).single())
  so_far = settled.sum(ending => quota.measure.value(ending))
  rest = quota.amount - so_far
  (shown, needed) = match quota.measure {
    :points => (points(so_far), points(rest))
    :games(ending) => (counted(so_far, ending), counted(rest, ending))
  }

  demand = if rest == 0 { "can't add any" } else { "must add {qualifier(quota.side)} {needed}" }
  lone =
    quota.games.filter(game => @known.is_settled(game) and recall.is_marked(@known, @paper, game))
  narrowed = recall.games_for_quota(@known, @paper, quota)
  @with_reminder("{lead} {shown}, so {open} {demand}.", lone + narrowed)
}

fn Narrator.open_games(self, quota: Quota) -> Text {
  "the {@open_in(quota).size.with_noun("open game", "open games")}"
}

fn Narrator.row_remainder(self, quota: Quota) -> Passage {
  child = @children[quota.games[0].player]
  opponents = @open_in(quota).map(game => @name(game.opponent))
  noun = if opponents.size == 1 { "game" } else { "games" }
  open = "{child.possessive} {noun} with {series(opponents)}"
  @remainder("{child.title}'s row shows", quota, open)
}

fn Narrator.statement(self, given: Premise) -> Passage {
  fact = match given.fact {
    :total(player, halves) =>
      return say("{@name(player)}'s total is {wording.score(halves)}.", [given])
    :game(game, left) => @results([Finding { game, left }])
    :tally(player, ending, count) => "{@name(player)} had {counted(count, ending)}"
    :draws(count) => "the tournament had {counted(count, :draw)}"
    else => panic("only a result or a sum can be read or counted")
  }

  say("By {@cite(given)}, {fact}.", [given])
}

fn Narrator.link(self, link: Link, side: Side) -> Passage {
  limit = "{@name(link.player)} scored {qualifier(side)} {points(link.halves)}"
  given = link.given else {
    reminder = @reminder(recall.games_for_limit(@known, @paper, link, side))
    return joined([reminder, say("By {@children[link.player].possessive} row, {limit}.")])
  }

  match given.fact {
    :total(_, _) => @statement(given)
    :placed(player, place) => say("Since {@name(player)} came {place.name}, {limit}.", [given])
    else => say("So by {@cite(given)}, {limit}.", [given])
  }
}

fn Narrator.bound(self, bound: Bound) -> Passage {
  joined(bound.links().map(link => @link(link, bound.side)))
}

fn Narrator.half_point(self, given: Premise) -> Passage {
  :total(player, halves) = given.fact else panic("half points are read from a total")
  games = games_of(player, @known.size)
  draws = games.count(game => @known.at(game).single() == :draw)
  parity = if halves % 2 == 1 {
    "The ½ takes an odd number of draws"
  } else {
    "A whole number takes an even number of draws, or none"
  }

  row = "{@children[player].possessive} row shows {counted(draws, :draw)}"
  marked = games.filter(game => recall.is_marked(@known, @paper, game))
  joined([
    @with_reminder("{parity}, and {row}.", marked),
    say("Only one more game could be a draw."),
  ])
}

fn premises_of(bounds: [Bound]) -> List<Premise> {
  bounds.flat_map(bound => bound.links().filter_map(link => link.given))
}

fn Narrator.pool(self, pool: Pool) -> List<Passage> {
  names = series(pool.members.map(bound => @name(bound.last.player)))
  halves = pool.members.sum(bound => bound.last.halves)
  together = "Together, {names} scored {qualifier(pool.quota.side)} {points(halves)}."
  among = "Playing each other gave them {points(halves - pool.quota.amount)}, whatever the results."

  // One member's limit may have been argued on the way to another's.
  argued =
    pool.members.filter(bound => not pool.members.any(other => other.earlier.has(bound.last)))
  [
    joined(argued.map(bound => @bound(bound))),
    say("{together} {among}", premises_of(pool.members)),
    @remainder("Against the rest, their rows show", pool.quota, @open_games(pool.quota)),
  ]
}

// Returns a passage for each paragraph.
fn Narrator.reason(self, reason: Reason) -> List<Passage> {
  match reason {
    :stated(given) => {
      reminder = @reminder(recall.games_for_remark(@known, @paper, given.fact))
      [joined([@statement(given), reminder])]
    }
    :counted(given, quota) if given.fact is :draws(_) => [
      @statement(given),
      @remainder("Counting each game once, the sheet shows", quota, @open_games(quota)),
    ]
    :counted(given, quota) => [@statement(given), @row_remainder(quota)]
    :half_point(given) => [@statement(given), @half_point(given)]
    :compared(bound) => [@bound(bound), @row_remainder(bound.quota(@known.size))]
    :pooled(pool) => @pool(pool)
  }
}

fn Narrator.own_score(self, bound: Bound) -> Text {
  limit = if bound.last.given is none { "{qualifier(bound.side)} " } else { "" }
  "{limit}{wording.score(bound.last.halves)}"
}

// Says in a few words why this child didn't take the place.
fn Narrator.alibi(self, player: Player, alibi: Alibi) -> Passage {
  match alibi {
    :remark(lead) => {
      (rival, relation) = if lead.leader == player {
        (lead.trailer, "ahead of")
      } else {
        (lead.leader, "behind")
      }

      say("{if lead.halves == 0 { "level with" } else { relation }} {@name(rival)}", [lead.given])
    }
    :misfit(given) if given.fact is :place_game(speaker, _, _) and speaker == player =>
      say("made {@cite(given)}", [given])
    :misfit(given) => say("the results so far don't fit {@cite(given)}", [given])
    :outscored(own, rival) => say(
      "has {@own_score(own)}, and {@name(rival.last.player)} has {@own_score(rival)}",
      premises_of([own, rival]),
    )
  }
}

fn Narrator.naming(self, found: Naming) -> Passage {
  marked = found.alibis.flat_map(
    ((player, alibi)) => recall.games_for_alibi(@known, @paper, player, alibi)
  )
  question = joined([say("Who came {found.place.name}?"), @reminder(marked)])
  alibis = found.alibis.map(((player, alibi)) => (player, @alibi(player, alibi)))
  lines = alibis.group_by(((_, why)) => why.text).map((words, alike) => {
    names = series(alike.map(((player, _)) => @name(player)), "or")
    say("Not {names}: {words}.", alike.flat_map(((_, why)) => why.premises))
  })

  joined([question] + lines + [say("So it was {@name(found.player)}.")], "\n")
}

// A step that relies on who came first or last has that worked out before it.
fn Narrator.step(self, reason: Reason) -> List<Passage> {
  argued = @reason(reason)
  used = argued.flat_map(passage => passage.premises)
  namings = naming.namings(@known, premise.from_clues(@clues))
    .filter(found => used.any(given => given.named == found.place))
  namings.map(found => @naming(found)) + argued
}

fn Narrator.lone_mark(self, findings: [Finding]) -> Passage {
  reminder = @reminder(findings.map(finding => finding.game))
  joined([say("One of your games has only one pencil mark left."), reminder])
}

pub fn explain(found: Hint, paper: Sheet, clues: [Clue], children: [Child]) -> Explanation {
  narrator = Narrator { clues, children, known: found.basis, paper }
  passages: List<Passage> = match found.argument {
    :step(_, reason) => narrator.step(reason)
    :one_mark_left => [narrator.lone_mark(found.findings)]
  }

  var sources = passages.flat_map(passage => passage.premises).map(given => given.source).sorted()
  sources.dedup()
  Explanation {
    sources,
    paragraphs: passages.map(passage => passage.text),
    conclusion: "{narrator.results(found.findings)}.",
  }
}
