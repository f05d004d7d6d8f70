// A doubting pupil, who reads an explanation one sentence at a time. Each sentence has to follow
// from the results in ink, the clues that are cited, and the sentences before it. None of the
// program's deduction steps is used.
import ./clue { Clue, Place }
import ./english { Objection, Range, gaps, insist }
import ./explanation { Explanation }
import ./grid { Grid }
import ./hint { Hint }
import ./outcome { Outcome, Outcomes }
import ./sheet { Sheet }
import ./tournament { Game, Player, all_games, games_of, players }
import ./wording { Child }

// The games add up to something in the range: in points, unless an outcome is being counted.
data Sum { games: List<Game> = [], counted: Outcome? = none, range: Range = Range {} }

type Reader {
  children: [Child],
  clues: [Clue],
  paper: Sheet,
  on_sheet: Grid,     // The results in ink, and the pencil marks that have been recalled.
  known: Grid,        // The results in ink, and those that have been told so far.
  sum: Sum = Sum {},  // The latest sum, which is what a conclusion is drawn from.
  scores: List<(Player, Range)> = [],
  together: List<Player> = [],
  asked: Place = :first,
  cleared: List<Player> = [],  // Those who can't have the place that was asked about.
  holders: List<(Place, Player)> = [],
  used: Set<Size> = Set(),
}

fn worth(ending: Outcome, counted: Outcome?) -> Int {
  if counted is none { ending.halves } else if counted == ending { 1 } else { 0 }
}

// Every value that the games could add up to.
fn totals(known: Grid, games: [Game], counted: Outcome?) -> List<Int> {
  var found: List<Int> = [0]
  for game in games {
    endings = Outcome.all.filter(ending => known.at(game).has(ending))
    found = found.flat_map(total => endings.map(ending => total + worth(ending, counted))).sorted()
    found.dedup()
  }

  found
}

fn Sum.is_possible(self, known: Grid) -> Bool {
  totals(known, @games, @counted).any(total => @range.has(total))
}

fn Reader.player(self, name: Str) -> Player { english.player(@children, name) }

fn Reader.row(self, player: Player) -> List<Game> { games_of(player, @known.size) }

fn Reader.holder(self, place: Place) -> Player? {
  @holders.first_where(((held, _)) => held == place).map(((_, player)) => player)
}

// The remark with this number.
fn Reader.cite(edit self, number: Str) -> Clue {
  source = english.number(number) - 1
  said = @clues.get(source) else fail Objection { why: "there's no such remark" }
  @used.add(source)
  said
}

// For a sentence that doesn't name its clue, which the pupil has to find among those picked out.
fn Reader.find_clue(edit self, sources: [Size], fits: fn(Clue) -> Bool) {
  @used.add(sources.first_where(source => fits(@clues[source]))
    else fail Objection { why: "no clue that's picked out says so" })
}

// What a remark says if this player has the place that it speaks of.
fn with_holder(said: Clue, holder: Player) -> Clue? {
  match said {
    :place_tally(_, ending, count) => :tally(holder, ending, count)
    :place_game(speaker, _, ending) =>
      :game(try Game.between(speaker, holder), Outcomes.only(ending))
    else => none
  }
}

// Whether a remark that compares two players allows them these scores.
fn allows_scores(said: Clue, first: (Player, Int), second: (Player, Int)) -> Bool {
  [(first, second), (second, first)].all((((one, own), (other, theirs))) => match said {
    :margin(leader, trailer, gap) if leader == one and trailer == other => own == theirs + gap
    :ahead(leader, trailer) if leader == one and trailer == other => own > theirs
    :placed(player, :first) if player == one => own > theirs
    :placed(player, :last) if player == one => own < theirs
    else => true
  })
}

// Every pair of scores, in halves, that a remark allows two players.
fn score_pairs(said: Clue, one: Player, other: Player) -> List<(Int, Int)> {
  List
    .filled_by(11 * 11, index => (index / 11, index % 11))
    .filter(((own, theirs)) => allows_scores(said, (one, own), (other, theirs)))
}

fn Reader.learn_score(edit self, player: Player, range: Range) {
  @scores.push((player, range))
  @sum = Sum { games: @row(player), range }
}

fn Reader.check_row(self, player: Player, range: Range) {
  insist(
    totals(@known, @row(player), none).all(total => range.has(total)),
    "the row doesn't say so",
  )
}

fn Reader.compare(edit self, said: Clue, name: Str, limit: Str) {
  (other, before) = @scores.last() else fail Objection { why: "there's nothing to compare with" }
  (player, range) = (@player(name), english.range(limit).1)
  insist(
    score_pairs(said, player, other)
      .all(((own, theirs)) => range.has(own) or not before.has(theirs)),
    "the comparison doesn't give that",
  )
  @learn_score(player, range)
}

fn Reader.read_remark(edit self, number: Str, phrase: Str) {
  var said = @cite(number)
  if said.unnamed_place() is some(place) {
    holder = @holder(place) else fail Objection { why: "whose place is it?" }
    said = with_holder(said, holder) else fail Objection { why: "nobody plays themselves" }
  }

  if gaps(phrase, "_ had _") is [name, tally] {
    (some(counted), range) = english.range(tally) else fail Objection { why: "not a tally" }
    is_whole = name == "the tournament"
    meant = if is_whole {
      Clue.draws(range.least)
    } else {
      Clue.tally(@player(name), counted, range.least)
    }

    insist(said == meant and (counted == :draw or not is_whole), "the remark doesn't say so")
    games = if is_whole { all_games(@known.size) } else { @row(@player(name)) }
    @sum = Sum { games, counted, range }
    return
  }

  for (game, possible) in english.results(@children, phrase) {
    insist(said == :game(game, possible), "the remark doesn't say so")
    @known.set(game, @known.at(game).intersection(possible))
  }
}

// Checks what's left of the latest sum once the known results are taken away.
fn Reader.subtract(edit self, games: [Game], shown: Str, rest: Str) {
  insist(games.size == @sum.games.size and games.all(game => @sum.games.has(game)), "other games")
  so_far = english.amount(shown)
  settled = games.filter_map(game => @known.at(game).single())
  insist(so_far.counted == @sum.counted, "it counts something else")
  insist(so_far.size == settled.sum(ending => worth(ending, @sum.counted)), "I can't see that")

  (subject, counted, range) = if gaps(rest, "_ must add _") is [subject, demand] {
    (counted, range) = english.range(demand)
    (subject, counted, range)
  } else {
    (rest.trim_suffix(" can't add any"), @sum.counted, Range.exactly(0))
  }

  insist(counted == @sum.counted, "it counts something else")
  for left in 0..=30 {
    insist(range.has(left) == @sum.range.has(so_far.size + left), "that isn't what's left")
  }

  open = games.filter(game => not @known.is_settled(game))
  if gaps(subject, "the _ open _") is [count, _] {
    insist(english.number(count) == open.size, "that isn't how many are open")
  } else {
    named = english.players(@children, subject.cut_text(" with ").1 else "")
    insist(named == open.map(game => game.opponent), "those aren't the open games")
  }

  @sum = Sum { games: open, counted, range }
}

fn Reader.add_scores(edit self, names: Str, limit: Str) {
  @together = english.players(@children, names)
  var total = Range { most: 0 }
  for member in @together {
    own = @scores.filter(((player, _)) => player == member).map(((_, range)) => range)
    total.least += own.map(range => range.least).max() else 0
    total.most += own.map(range => range.most).min() else 99
  }

  range = english.range(limit).1
  insist(range.has_all(Range { ..total, most: min(total.most, 99) }), "they don't add up to that")
  @sum = Sum { range }
}

fn Reader.outside_games(self) -> List<Game> {
  @together.flat_map(member => @row(member)).filter(game => not @together.has(game.opponent))
}

fn Reader.take_out_shared(edit self, points: Str) {
  shared = english.halves(points)
  insist(shared == @together.size * (@together.size - 1), "their own games give something else")
  range = Range { least: @sum.range.least - shared, most: @sum.range.most - shared }
  @sum = Sum { games: @outside_games(), range }
}

fn Reader.check_parity(self, is_odd: Bool, shown: Str) {
  insist(@sum.range == Range.exactly(@sum.range.least), "there's no total")
  insist(is_odd == (@sum.range.least % 2 == 1), "the total doesn't end that way")
  draws = @sum.games.count(game => @known.at(game).single() == :draw)
  insist(english.range(shown) == (:draw, Range.exactly(draws)), "I can't see that")
}

// A score in an alibi is a total, or else a limit that's read from the row.
fn Reader.alibi_score(edit self, sources: [Size], player: Player, phrase: Str) -> Range {
  range = english.range(phrase).1
  if phrase.starts_with("at ") {
    @check_row(player, range)
  } else {
    @find_clue(sources, said => said == :total(player, range.least))
  }

  range
}

fn Reader.check_alibi(edit self, sources: [Size], player: Player, alibi: Str) {
  is_first = @asked == :first
  if gaps(alibi, "made remark _") is [number] {
    said = @cite(number)
    insist(said is :place_game(speaker, place, _) and speaker == player and place == @asked, "no")
  } else if gaps(alibi, "the results so far don't fit remark _") is [number] {
    said = @cite(number)
    insist(said.unnamed_place() == @asked, "that's about something else")
    insist(
      match with_holder(said, player) {
        some(:game(game, possible)) => @known.at(game).intersection(possible).is_empty()
        some(:tally(_, counted, count)) => not totals(@known, @row(player), counted).has(count)
        else => false
      },
      "they do fit",
    )
  } else if gaps(alibi, "has _, and _ has _") is [own_score, name, rival_score] {
    own = @alibi_score(sources, player, own_score)
    rival = @alibi_score(sources, @player(name), rival_score)
    insist(@player(name) != player, "that's the same child")
    insist(if is_first { own.most <= rival.least } else { own.least >= rival.most }, "so what?")
  } else {
    (relation, some(name)) = alibi.cut_last(' ') else fail Objection { why: "not an alibi" }
    insist(
      relation == "level with" or relation == if is_first { "behind" } else { "ahead of" },
      "so?",
    )
    rival = @player(name)
    @find_clue(sources, said => score_pairs(said, player, rival).all(((own, theirs)) => {
      if relation == "level with" {
        own == theirs
      } else if is_first {
        own < theirs
      } else {
        own > theirs
      }
    }))
  }

  @cleared.push(player)
}

fn span(known: Grid, games: [Game], counted: Outcome?) -> Range {
  values = totals(known, games, counted)
  Range { least: values[0], most: values[values.size - 1] }
}

// Returns false only if no way to fill in the grid makes the clue true. `scores` are the rows'
// spans.
fn may_hold(said: Clue, known: Grid, scores: [Range]) -> Bool {
  match said {
    :total(player, halves) => scores[player].has(halves)
    :game(game, possible) => not known.at(game).intersection(possible).is_empty()
    :tally(player, ending, count) => span(known, games_of(player, known.size), ending).has(count)
    :draws(count) => span(known, all_games(known.size), :draw).has(count)
    :margin(leader, trailer, gap) => scores[leader].least - scores[trailer].most
      <= gap
      <= scores[leader].most - scores[trailer].least
    :ahead(leader, trailer) => scores[leader].most > scores[trailer].least
    :placed(player, place) => players(known.size).all(other => {
      order = if place == :first { Clue.ahead(player, other) } else { Clue.ahead(other, player) }
      other == player or may_hold(order, known, scores)
    })
    :place_tally(place, _, _) | :place_game(_, place, _) => players(known.size).any(holder => {
      may_hold(:placed(holder, place), known, scores)
        and with_holder(said, holder) is some(named)
        and may_hold(named, known, scores)
    })
  }
}

// Tries every way to fill in these games, giving up on one as soon as it breaks a clue.
fn can_be_filled(known: Grid, games: [Game], clues: [Clue]) -> Bool {
  scores = players(known.size).map(player => span(known, games_of(player, known.size), none))
  if not clues.all(said => may_hold(said, known, scores)) { return false }
  game = games.first() else return true
  Outcome.all.filter(ending => known.at(game).has(ending)).any(ending => {
    var supposed = known
    supposed.set(game, Outcomes.only(ending))
    can_be_filled(supposed, games[1..], clues)
  })
}

fn depends_on(said: Clue, game: Game) -> Bool {
  both = [game.player, game.opponent]
  match said {
    :total(player, _) | :tally(player, _, _) => both.has(player)
    :game(told, _) => both.has(told.player) and both.has(told.opponent)
    :margin(one, other, _) | :ahead(one, other) => both.has(one) or both.has(other)
    else => true
  }
}

// The steps aren't spelled out, so the reader looks for a tournament in which it's false.
fn Reader.work_out(edit self, sources: [Size], names: Str, phrase: Str) {
  var named = List<Clue>()
  for name in names.replace(" and ", ", ").split_text(", ") {
    if gaps(name, "remark _") is [number] {
      named.push(@cite(number))
      continue
    }

    player = @player(name.trim_suffix("'s total"))
    source = sources.first_where(source => @clues[source] is :total(owner, _) and owner == player)
      else fail Objection { why: "that total isn't picked out" }
    @used.add(source)
    named.push(@clues[source])
  }

  games = all_games(@known.size).filter(game => named.any(said => depends_on(said, game)))
  for (game, possible) in english.results(@children, phrase) {
    insist(@paper.at(game) == :blank, "that's on my sheet")
    for ending in Outcome.all.filter(other => not possible.has(other)) {
      var supposed = copy @on_sheet
      supposed.set(game, Outcomes.only(ending))
      insist(not can_be_filled(supposed, games, named), "a {ending.name} is still possible")
    }

    @known.set(game, @known.at(game).intersection(possible))
  }
}

fn place_named(word: Str) -> Place {
  Place.from_name(word) else fail Objection { why: "{word} isn't a place" }
}

fn Reader.read(edit self, sources: [Size], sentence: Str) {
  if gaps(sentence, "You know that _") is [phrase] {
    for (game, possible) in english.results(@children, phrase) {
      insist(@paper.at(game) == :pencil(possible), "I don't know that")
      @on_sheet.set(game, possible)
      @known.set(game, @known.at(game).intersection(possible))
    }
  } else if gaps(sentence, "From _, you can work out that _") is [names, phrase] {
    @work_out(sources, names, phrase)
  } else if gaps(sentence, "_'s total is _") is [name, total] {
    (player, halves) = (@player(name), english.halves(total))
    @find_clue(sources, said => said == :total(player, halves))
    @learn_score(player, Range.exactly(halves))
  } else if gaps(sentence, "By remark _, _") is [number, phrase] {
    @read_remark(number, phrase)
  } else if gaps(sentence, "By _ row, _ scored _") is [_, name, limit] {
    @check_row(@player(name), english.range(limit).1)
    @learn_score(@player(name), english.range(limit).1)
  } else if gaps(sentence, "So by remark _, _ scored _") is [number, name, limit] {
    @compare(@cite(number), name, limit)
  } else if gaps(sentence, "Since _ came _, _ scored _") is [holder, place, name, limit] {
    placed = Clue.placed(@player(holder), place_named(place))
    if @holder(place_named(place)) != @player(holder) {
      @find_clue(sources, said => said == placed)
    }

    @compare(placed, name, limit)
  } else if gaps(sentence, "_'s row shows _, so _") is [name, shown, rest] {
    @subtract(@row(@player(name)), shown, rest)
  } else if gaps(sentence, "Counting each game once, the sheet shows _, so _") is [shown, rest] {
    @subtract(all_games(@known.size), shown, rest)
  } else if gaps(sentence, "Against the rest, their rows show _, so _") is [shown, rest] {
    @subtract(@outside_games(), shown, rest)
  } else if gaps(sentence, "Together, _ scored _") is [names, limit] {
    @add_scores(names, limit)
  } else if gaps(sentence, "Playing each other gave them _, whatever the results") is [points] {
    @take_out_shared(points)
  } else if gaps(sentence, "The ½ takes an odd number of draws, and _ row shows _") is [_, shown] {
    @check_parity(true, shown)
  } else if gaps(
    sentence,
    "A whole number takes an even number of draws, or none, and _ row shows _",
  ) is [_, shown] {
    @check_parity(false, shown)
  } else if sentence == "Only one more game could be a draw" {
    open = @sum.games.filter(game => not @known.is_settled(game))
    insist(open.count(game => @known.at(game).draw) == 1, "it isn't one")
  } else if gaps(sentence, "Who came _") is [place] {
    @asked = place_named(place)
    @cleared = []
  } else if gaps(sentence, "Not _: _") is [names, alibi] {
    for player in english.players(@children, names) { @check_alibi(sources, player, alibi) }
  } else if gaps(sentence, "So it was _") is [name] {
    holder = @player(name)
    insist(players(@known.size).all(other => @cleared.has(other) == (other != holder)), "why?")

    // Only a remark about the place says that it wasn't shared.
    mentions = sources.filter(source => @clues[source].unnamed_place() == @asked)
    insist(not mentions.is_empty(), "it may be shared")
    @used.extend(mentions)
    @holders.push((@asked, holder))
  } else {
    insist(sentence == "One of your games has only one pencil mark left", "I can't read this")
  }
}

fn Reader.check_conclusion(self, found: Hint, conclusion: Str) {
  told = english.results(@children, conclusion.trim_suffix("."))
  insist(
    told.size == found.findings.size
      and found.findings.all(finding => told.has((finding.game, finding.left))),
    "that isn't what will be written in",
  )

  for (game, left) in told {
    for ending in Outcome.all.filter(other => not left.has(other) and @known.at(game).has(other)) {
      var supposed = @known
      supposed.set(game, Outcomes.only(ending))
      insist(not @sum.is_possible(supposed), "a {ending.name} is still possible")
    }
  }
}

// Returns the first sentence that the reader doesn't accept, and why. `paper` has only the entries
// that aren't underlined.
pub fn objection(
  found: Hint,
  paper: Sheet,
  words: Explanation,
  clues: [Clue],
  children: [Child],
) -> Text? {
  var inked = Grid.blank(found.basis.size)
  for game in all_games(inked.size) {
    if paper.at(game) is :ink(ending) { inked.set(game, Outcomes.only(ending)) }
  }

  var reader = Reader { children, clues, paper, on_sheet: inked, known: inked }
  for sentence in words.paragraphs.flat_map(paragraph => english.sentences(paragraph)) {
    reader.read(words.sources, sentence) catch e { return "{sentence}: {e.why}" }
  }

  reader.check_conclusion(found, words.conclusion) catch e { return "{words.conclusion} {e.why}" }
  if reader.used.keys().sorted() != words.sources { return "it uses other clues than it picks out" }
  none
}
