// Draws the tournament sheet.
import extra/term_ui as ui
import extra/tui { Frame, Run, Style }
import ./outcome { Outcomes }
import ./round { Round, Verdict }
import ./styles { faint, hinted, inked, plain, right, strong, wrong }
import ./tournament { Game, Player, PlayerCount, games_of, players }
import ./wording

const name_width = 7
const cell_step = 4
const total_width = 6

const smudge = Run { text: "░░░", style: faint }

// The first column inside an opponent's cell.
fn column_of(opponent: Int) -> Int { name_width + 1 + cell_step * opponent }

fn row_of(player: Int) -> Int { 2 + 2 * player }

fn rule(size: PlayerCount, left: Str, middle: Str, end: Str) -> Text {
  "{left}{"───{middle}".repeat(size - 1)}───{end}"
}

fn draw_lines(edit frame: Frame, size: PlayerCount) {
  frame.put(name_width, 1, rule(size, "┌", "┬", "┐"), faint)
  for player in players(size) {
    below = if player < size - 1 { rule(size, "├", "┼", "┤") } else { rule(size, "└", "┴", "┘") }
    frame.put(name_width, row_of(player), "│   ".repeat(size) + "│", faint)
    frame.put(name_width, row_of(player) + 1, below, faint)
    frame.put(column_of(player), row_of(player), " × ", faint)
  }
}

// Marks are letters and results are figures, so they differ on a screen with no colors too.
fn marks_text(marks: Outcomes) -> Text {
  [(marks.win, "w"), (marks.draw, "d"), (marks.loss, "l")]
    .map(((is_marked, letter)) => if is_marked { letter } else { "·" })
    .join("")
}

fn cell(current: Round, game: Game) -> Run {
  is_legible = current.paper.legible.is_settled(game)
  var run = match current.paper.at(game) {
    :blank => smudge
    :pencil(marks) => Run { text: marks_text(marks) }
    :ink(ending) => Run {
      text: " {wording.score(ending.halves)} ",
      style: if is_legible { strong } else { inked },
    }
  }

  if current.hint_panel is :open(open)
      and open.found.findings.any(finding => finding.game == game) {
    run.style = hinted
  }

  run.style.underline = current.is_underlined(game)
  if game == current.cursor { run.style = Style { ..run.style, reverse: true, dim: false } }
  run
}

// How to pick out a clue that the open hint uses, or that a full sheet breaks.
pub fn highlight(current: Round, verdict: Verdict, source: Size) -> Style? {
  if current.hint_panel is :open(open) {
    if open.words.sources.has(source) { hinted } else { none }
  } else if verdict is :breaks(broken) and broken.has(source) {
    wrong
  } else {
    none
  }
}

fn total(current: Round, verdict: Verdict, player: Player) -> Run {
  if verdict is :solved(played) {
    return Run { text: wording.score(played.score(player)), style: right }
  }

  for source, said in current.problem.clues {
    if said is :total(owner, halves) and owner == player {
      return Run {
        text: wording.score(halves),
        style: highlight(current, verdict, source) else strong,
      }
    }
  }

  smudge
}

fn draw(edit frame: Frame, current: Round) {
  size = current.level.size
  verdict = current.verdict()
  draw_lines(edit frame, size)
  frame.put(column_of(size), 0, "Total", plain)
  for player in players(size) {
    name = current.children[player].title
    frame.put(column_of(player), 0, name.first_bytes(3), Style {
      bold: player == current.cursor.opponent,
    })

    frame.put(0, row_of(player), name, Style { bold: player == current.cursor.player })
    frame.put_row(column_of(size) + 1, row_of(player), [total(current, verdict, player)])
    for game in games_of(player, size) {
      frame.put_row(column_of(game.opponent), row_of(player), [cell(current, game)])
    }
  }

  (column, row) = (column_of(current.cursor.opponent), row_of(current.cursor.player))
  frame.put(column - 1, row, "[", strong)
  frame.put(column + cell_step - 1, row, "]", strong)
}

pub fn show(current: Round) {
  size = current.level.size
  ui.canvas(
    width: :fixed(column_of(size) + total_width),
    height: :fixed(row_of(size)),
    (edit frame) => draw(edit frame, current),
  )
}
