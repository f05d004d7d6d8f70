import ./deduction { Technique }
import ./grade { Grade }
import ./pupils { Pupil, tidy_sheet, without_underlined }
import ./puzzle { Puzzle }
import ./reader
import ./sheet { Entry }
import ./samples { game, grid_of, outcomes }

fn first_hint(rows: Str, clues: [Clue], technique: Technique) -> Hint {
  basis = grid_of(rows)
  step = deduction.steps(basis, premise.from_clues(clues), technique)[0]
  Hint { basis, argument: :step(technique, step.reason), findings: step.findings }
}

// Explains the first step of this kind, with the conclusion last. The sheet shows just what's
// known, apart from these entries.
fn told(
  rows: Str,
  clues: [Clue],
  technique: Technique,
  entries: [(Game, Entry)] = [],
) -> List<Text> {
  var paper = tidy_sheet(grid_of(rows))
  for (written, entry) in entries { paper.write(written, entry) }
  words = explain(first_hint(rows, clues, technique), paper, clues, [:ani, :davit, :elen, :hayk])
  words.paragraphs + [words.conclusion]
}

test "reading" {
  expect told("? dl / ?", [:tally(0, :draw, 0)], :reading) == [
    "By remark 1, Ani had no draws. You know that Ani didn't beat Elen.",
    "Ani didn't draw with Davit, and lost to Elen.",
  ]
}

test "reading about one game recalls the pencil mark that settles it" {
  expect told("wl ? / ?", [:game(game(1, 0), outcomes("wd"))], :reading) == [
    "By remark 1, Davit didn't lose to Ani. You know that Davit didn't draw with Ani.",
    "Davit beat Ani.",
  ]
}

test "counting, which recalls only the pencil marks that it needs" {
  expect told("w dl wd / ? ? / ?", [:total(0, 5)], :counting) == [
    "Ani's total is 2½.",
    "Ani's row shows 1 point, so her games with Elen and Hayk must add exactly 1½ points."
      + " You know that Ani didn't beat Elen.",
    "Ani drew with Elen, and beat Hayk.",
  ]
}

test "counting the whole sheet" {
  expect told("d w / ?", [:draws(1)], :counting) == [
    "By remark 1, the tournament had 1 draw.",
    "Counting each game once, the sheet shows 1 draw, so the 1 open game can't add any.",
    "Davit didn't draw with Elen.",
  ]
}

test "half points" {
  expect told("wl wl ? / ? ? / ?", [:total(0, 3)], :half_points) == [
    "Ani's total is 1½.",
    "The ½ takes an odd number of draws, and her row shows no draws. You know that Ani didn't draw"
      + " with Davit or Elen. Only one more game could be a draw.",
    "Ani drew with Hayk.",
  ]
}

test "comparing" {
  expect told("w d / ?", [:margin(0, 2, 0)], :comparing) == [
    "By her row, Ani scored at least 1½ points. So by remark 1, Elen scored at least 1½ points.",
    "Elen's row shows half a point, so her game with Davit must add at least 1 point.",
    "Elen beat Davit.",
  ]
}

test "a limit that's read from a row recalls the pencil marks that it needs" {
  expect told("wd dl ? / ? ? / ?", [:margin(1, 0, 4)], :comparing)[0]
    == "You know that Ani didn't lose to Davit. By her row, Ani scored at least half a point."
      + " So by remark 1, Davit scored at least 2½ points."
}

test "so does an alibi" {
  clues: List<Clue> = [:place_tally(:first, :win, 3)]
  expect told("wl dl ? / l dl / dl", clues, :naming)[0]
    == "Who came first? You know that Ani didn't beat Elen; Elen didn't beat Hayk.\n"
      + "Not Ani, Davit or Elen: the results so far don't fit remark 1.\nSo it was Hayk."
}

test "naming" {
  clues: List<Clue> = [:ahead(2, 0), :place_game(2, :first, :win), :total(1, 2), :total(2, 3)]
  expect told("? ? ? / ? ? / ?", clues, :naming) == [
    "Who came first?\nNot Ani: behind Elen.\nNot Davit: has 1, and Elen has 1½.\n"
      + "Not Elen: made remark 2.\nSo it was Hayk.",
    "By remark 2, Elen beat Hayk.",
    "Elen beat Hayk.",
  ]
}

test "pooling" {
  expect told("? ? ? / ? ? / ?", [:margin(0, 1, 0), :total(0, 5)], :pooling) == [
    "Ani's total is 2½. So by remark 1, Davit scored at least 2½ points.",
    "Together, Ani and Davit scored at least 5 points."
      + " Playing each other gave them 1 point, whatever the results.",
    "Against the rest, their rows show 0 points, so the 4 open games must add at least 4 points.",
    "Ani beat Elen and Hayk; Davit beat Elen and Hayk.",
  ]
}

test "children with the same alibi share a line" {
  expect told("d d ? / ? ? / ?", [:place_tally(:first, :draw, 0)], :naming)[0]
    == "Who came first?\nNot Ani, Davit or Elen: the results so far don't fit remark 1.\n"
      + "So it was Hayk."
}

test "a lone mark is recalled before it's counted, even if it adds nothing" {
  expect told("l dl wd / ? ? / ?", [:total(0, 3)], :counting, [
    (game(0, 1), :pencil(outcomes("l"))),
  ])[1]
    == "You know that Ani lost to Davit, and didn't beat Elen. Ani's row shows 0 points, so her games with"
      + " Elen and Hayk must add exactly 1½ points."
}

test "a lone mark that isn't needed isn't recalled" {
  lone: List<(Game, Entry)> = [(game(0, 1), :pencil(outcomes("w")))]
  expect told("w ? / ?", [:tally(0, :draw, 0)], :reading, lone)[0]
    == "By remark 1, Ani had no draws."
}

test "an underlined entry's clues are named, with any pencil mark that they need" {
  clues: List<Clue> = [:game(game(1, 0), outcomes("dl")), :tally(3, :win, 1), :total(0, 2)]
  guess = each(Entry.ink(:draw), Entry.ink(:loss), Entry.pencil(outcomes("d")))
  expect told("dl wd ? / ? ? / ?", clues, :reading, [(game(0, 1), guess)]) == [
    "By remark 1, Davit didn't beat Ani. You know that Ani didn't lose to Elen."
      + " From Ani's total, you can work out that Davit didn't lose to Ani.",
    "Davit drew with Ani.",
  ]
}

test "so are the clues of another underlined entry that it rests on" {
  clues: List<Clue> = [
    :game(game(1, 0), outcomes("dl")),
    :game(game(0, 2), outcomes("wd")),
    :total(0, 2),
  ]
  guesses: List<(Game, Entry)> = [(game(0, 1), :ink(:loss)), (game(0, 2), :ink(:win))]
  expect told("dl wd ? / ? ? / ?", clues, :reading, guesses)[0]
    == "By remark 1, Davit didn't beat Ani."
      + " From remark 2 and Ani's total, you can work out that Davit didn't lose to Ani."
}

fn objection(found: Hint, paper: Sheet, problem: Puzzle, children: [Child]) -> Text? {
  words = explain(found, paper, problem.clues, children)
  reader.objection(found, without_underlined(paper, found), words, problem.clues, children)
}

// The hint, and every other that could have been given in its place.
fn alternatives(problem: Puzzle, found: Hint) -> List<Hint> {
  :step(technique, _) = found.argument else return [found]
  deduction.steps(found.basis, premise.from_clues(problem.clues), technique)
    .map(step => Hint { ..found, argument: :step(technique, step.reason), findings: step.findings })
}

// The hints that are met on some random ways through the puzzle, each with its sheet.
fn hints_met(edit pupil: Pupil) -> List<(Hint, Sheet)> {
  var met = List<(Hint, Sheet)>()
  for attempt in 0..4 {
    pupil.begin(is_scribbled: attempt > 1)
    while pupil.next_hint() is some(found) {
      choices = alternatives(pupil.problem, found)
      for choice in choices { met.push_unique((choice, pupil.paper)) }
      chosen = choices[pupil.rng.below(choices.size)]
      pupil.write_in(chosen.findings)
    }
  }

  met
}

test "a doubting reader accepts every explanation of an invented puzzle" {
  set_time_limit(120s)
  var pupil = Pupil.new(each(Grade.all), each(0..30))
  children = pupil.choose_children()
  for (found, paper) in hints_met(edit pupil) {
    expect objection(found, paper, pupil.problem, children) == none
  }
}

// Such a hint may be of a harder kind while easier steps are still waiting elsewhere.
test "and every explanation of a hint about one game" {
  set_time_limit(120s)
  var pupil = Pupil.new(each(Grade.all), each(0..6))
  children = pupil.choose_children()
  pupil.begin(is_scribbled: each(false, true))
  is_tidy = each(true, false)
  loop {
    met = pupil.games().filter_map(asked => pupil.next_hint(asked))
    for found in met {
      expect objection(found, pupil.paper, pupil.problem, children) == none
    }

    followed = pupil.rng.choice(met) else break
    if is_tidy { pupil.write_in(followed.findings) } else { pupil.jot(followed.findings) }
  }
}

// A reader who accepted anything would pass the test above.
test "the reader objects to a slip" {
  (right, wrong) = each(
    ("total is 2½", "total is 3"),
    ("So by remark 1", "So by remark 2"),
    ("Davit scored at least", "Davit scored at most"),
    ("at least 5 points", "at least 5½ points"),
    ("gave them 1 point", "gave them 2 points"),
    ("rows show 1 point", "rows show 0 points"),
    ("3 open games", "4 open games"),
    ("add at least 3 points", "add at least 2½ points"),
    ("Davit beat Elen", "Davit drew with Elen"),
    ("Ani's total is 2½. ", ""),
  )

  clues: List<Clue> = [:margin(0, 1, 0), :total(0, 5)]
  children: List<Child> = [:ani, :davit, :elen, :hayk]
  found = first_hint("? w ? / ? ? / ?", clues, :pooling)
  words = explain(found, tidy_sheet(found.basis), clues, children)
  expect reader.objection(found, tidy_sheet(found.basis), words, clues, children) == none
  slipped = Explanation {
    ..words,
    paragraphs: words.paragraphs.map(paragraph => paragraph.replace(right, wrong)),
    conclusion: words.conclusion.replace(right, wrong),
  }

  expect reader.objection(found, tidy_sheet(found.basis), slipped, clues, children) != none
}

test "the reader objects if a clue that's picked out is missing" {
  clues: List<Clue> = [:ahead(2, 0), :place_game(2, :first, :win), :total(1, 2), :total(2, 3)]
  children: List<Child> = [:ani, :davit, :elen, :hayk]
  found = first_hint("? ? ? / ? ? / ?", clues, :naming)
  var words = explain(found, tidy_sheet(found.basis), clues, children)
  expect reader.objection(found, tidy_sheet(found.basis), words, clues, children) == none
  _ = words.sources.remove(each(0..4))
  expect reader.objection(found, tidy_sheet(found.basis), words, clues, children) != none
}

test "the reader objects if the clues named for an underlined entry aren't enough" {
  (right, wrong) = each(
    (" You know that Ani didn't lose to Elen.", ""),
    ("From Ani's total", "From remark 1"),
    ("From Ani's total, you can work out", "You know"),
  )

  clues: List<Clue> = [:game(game(1, 0), outcomes("dl")), :total(0, 2)]
  children: List<Child> = [:ani, :davit, :elen, :hayk]
  found = first_hint("dl wd ? / ? ? / ?", clues, :reading)
  var paper = tidy_sheet(found.basis)
  paper.write(game(0, 1), :ink(:loss))
  (words, seen) = (explain(found, paper, clues, children), without_underlined(paper, found))
  expect reader.objection(found, seen, words, clues, children) == none
  slipped = Explanation { ..words, paragraphs: [words.paragraphs[0].replace(right, wrong)] }
  expect reader.objection(found, seen, slipped, clues, children) is some(why)
    and why.contains("Davit didn't lose to Ani: ")
}
