import codec
import sha256
import ./explanation
import ./grade { Grade }
import ./outcome { Outcome }
import ./pupils { Pupil, tidy_sheet }
import ./samples { game, grid_of, outcomes, tournament_of }

// The first player's total gives two results, and only then does the second's give the third.
fn chain() -> Puzzle {
  Puzzle.of(tournament_of("w w / w"), grid_of("? ? / ?"), [:total(1, 2), :total(0, 4)], :counting)
    else panic("counting finishes it")
}

fn hint_after(entries: [(Game, Entry)]) -> Hint {
  var paper = Sheet.new(chain().legible)
  for (written, entry) in entries { paper.write(written, entry) }
  next(chain(), paper) else panic("the sheet isn't finished")
}

fn won(player: Int, opponent: Int) -> Finding {
  Finding { game: game(player, opponent), left: outcomes("w") }
}

test "a hint builds on what the pupil has worked out" {
  expect hint_after([]).findings == [won(0, 1), won(0, 2)]
  expect hint_after([(game(0, 1), :ink(:win)), (game(0, 2), :ink(:win))]).findings == [won(1, 2)]
}

test "a guess isn't relied on, even if it's right" {
  expect hint_after([(game(1, 2), :ink(each(Outcome.all)))]).basis == chain().legible
}

// The games that some step speaks of, from either side.
fn within_reach(problem: Puzzle, known: Grid) -> List<Game> {
  premises = premise.from_clues(problem.clues)
  available = Technique.all.flat_map(technique => deduction.steps(known, premises, technique))
  available
    .flat_map(step => step.findings)
    .flat_map(finding => [finding.game, finding.game.reversed()])
}

test "at any stage of an invented puzzle, guessing all that's out of reach doesn't change the hint" {
  var pupil = Pupil.new(each(Grade.all), each(0..12))
  problem = pupil.problem
  answer = deduce(problem.legible, premise.from_clues(problem.clues), problem.hardest).known
  while pupil.next_hint() is some(found) {
    // An honest pupil is given credit for everything.
    expect pupil.games().all(done => found.basis.at(done) == pupil.paper.at(done).possible())

    reachable = within_reach(problem, found.basis)
    guesses = pupil.games().filter(other => not reachable.has(other))
    var guesser = copy pupil
    guesser.write_in(guesses.map(guess => Finding { game: guess, left: answer.at(guess) }))
    expect guesser.next_hint() == found
    pupil.write_in(found.findings)
  }
}

test "a correction comes before other steps of its kind" {
  expect hint_after([(game(0, 1), :ink(:win))]).findings == [won(1, 2)]
  expect hint_after([(game(0, 1), :ink(:win)), (game(0, 2), :ink(:draw))]).findings == [won(0, 2)]
}

test "a lone pencil mark is inked once it's proved" {
  expect hint_after([(game(0, 1), :pencil(outcomes("w")))]).argument is :one_mark_left
  expect hint_after([(game(1, 2), :pencil(outcomes("w")))]).argument is :step(_, _)
}

test "following the hints finishes any puzzle, from a clean sheet or a scribbled one" {
  var pupil = Pupil.new(each(Grade.all), each(0..12))
  for attempt in 0..10 {
    pupil.begin(is_scribbled: attempt > 0)
    var count = 0
    while pupil.next_hint() is some(found) {
      pupil.write_in(found.findings)

      // Each hint rules out at least one of some game's two wrong outcomes.
      count += 1
      expect count <= 2 * pupil.games().size
    }

    expect pupil.games().all(written => pupil.paper.at(written) is :ink(_))
    expect pupil.paper.possible().to_tournament() is some(played)
      and pupil.problem.clues.all(said => said.is_true_of(played))
  }
}

test "a hint about one game is given only once a step reaches it" {
  var paper = Sheet.new(chain().legible)
  expect next(chain(), paper, game(2, 0))?.findings == [won(0, 1), won(0, 2)]
  expect next(chain(), paper, game(1, 2)) is none
  paper.write(game(0, 1), :ink(:win))
  expect next(chain(), paper, game(0, 1)) is none
  expect next(chain(), paper, game(0, 2))?.findings == [won(0, 2)]
  expect next(chain(), paper, game(2, 1))?.findings == [won(1, 2)]
}

test "a lone pencil mark is a hint about its own game, and no other" {
  var paper = Sheet.new(chain().legible)
  paper.write(game(0, 1), :pencil(outcomes("w")))
  expect next(chain(), paper, game(1, 0))?.argument == :one_mark_left
  expect next(chain(), paper, game(0, 2))?.findings == [won(0, 2)]
}

// Lists every hint that the sheet allows, in the order that `h` would choose them.
fn hints_in_order(problem: Puzzle, paper: Sheet) -> List<Hint> {
  basis = knowable(problem, paper)
  var listed = all_games(basis.size)
    .filter(marked => basis.is_settled(marked) and paper.at(marked) is :pencil(_))
    .map(marked => Hint {
      basis,
      argument: :one_mark_left,
      findings: [Finding { game: marked, left: basis.at(marked) }],
    })

  for technique in Technique.all.filter(kind => Int(kind) <= Int(problem.hardest)) {
    available = deduction.steps(basis, premise.from_clues(problem.clues), technique)
    for step in available.sorted_by(step => rank(step, paper)) {
      listed.push(Hint { basis, argument: :step(technique, step.reason), findings: step.findings })
    }
  }

  listed
}

test "a hint about a game is the first that h would choose of those about it, from either side" {
  set_time_limit(120s)
  var pupil = Pupil.new(each(Grade.all), each(0..4))
  pupil.begin(is_scribbled: each(false, true))
  loop {
    listed = hints_in_order(pupil.problem, pupil.paper)
    expect pupil.next_hint() == listed.first()
    var given = List<Hint>()
    for asked in pupil.games() {
      expected = listed.first_where(found => found.conclusion().at(asked) != outcomes("?"))
      expect pupil.next_hint(asked) == expected
      expect pupil.next_hint(asked.reversed()) == expected
      if expected is some(found) { given.push(found) }
    }

    followed = pupil.rng.choice(given) else break
    pupil.write_in(followed.findings)
  }

  expect pupil.games().all(written => pupil.paper.at(written) is :ink(_))
}

// Every hint on the way through some puzzles, from clean and scribbled sheets, with its reason.
fn fingerprint(level: Grade) -> Text {
  var told = ""
  for seed in 0..6 {
    var pupil = Pupil.new(level, seed)
    children = pupil.choose_children()
    for attempt in 0..4 {
      pupil.begin(is_scribbled: attempt > 0)
      while pupil.next_hint() is some(found) {
        // What's recalled depends on how the sheet was written, which these pins leave out.
        var words =
          explanation.explain(found, tidy_sheet(found.basis), pupil.problem.clues, children)
        if found.argument is :one_mark_left {
          words.paragraphs =
            words.paragraphs.map(text => text.replace(" You know that {words.conclusion}", ""))
        }

        told.add("{words}\n")
        pupil.write_in(found.findings)
      }
    }
  }

  codec.hex(sha256.sha256(told)[..8])
}

test "a sheet gets the hint that it always has" {
  (level, expected) = each(
    (Grade.pawn, "c500a2ecc2fd914c"),
    (Grade.knight, "3d35144225819f80"),
    (Grade.bishop, "e8ca9264456a1da4"),
    (Grade.rook, "ce62fe41b9286a46"),
    (Grade.queen, "2931c747fe1ea9a9"),
  )
  expect fingerprint(level) == expected
}
