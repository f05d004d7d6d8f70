// Shows a hint: first where to look, and then the explanation, a page at a time.
import extra/term_ui as ui
import extra/tui { Run }
import ./hint
import ./round { OpenHint, Round }
import ./styles { faint, hinted, strong, wrong }
import ./tournament { all_games }
import ./wording

type Line = List<Run>
type Paragraph = List<Run>

fn one_each(runs: [Run]) -> List<Paragraph> { runs.map(run => [run]) }

fn nudge(current: Round, open: OpenHint) -> List<Run> {
  if open.words.sources.is_empty() { return [Run { text: "Look at your pencil marks." }] }
  clues = wording.clue_names(current.problem.clues, open.words.sources, current.children)
  game = wording.game_name(open.subject, current.children)
  [Run { text: "Look at {clues}." }, Run { text: "What can you tell about {game}?" }]
}

// Enter works on any page, so whatever a pupil has to know first goes in the opening paragraph.
fn explanation(current: Round, open: OpenHint, is_long: Bool) -> List<Paragraph> {
  var opening = List<Run>(), rest = open.words.paragraphs.map(text => Run { text })
  rest.push(Run { text: "→ {open.words.conclusion}", style: hinted })

  // This comes first, since what a row "shows" would look false without it.
  if all_games(current.level.size).any(game => current.is_set_aside(game)) {
    opening.push(Run {
      text: "Don't count your underlined entries, which may or may not be right.",
    })
  }

  if open.found.findings.any(finding => hint.widens_marks(current.paper, finding)) {
    opening.push(Run { text: "Writing this in replaces some of your pencil marks.", style: strong })
  }

  mistakes = open.found.findings.filter(finding => hint.contradicts(current.paper, finding))
  if not mistakes.is_empty() {
    games =
      wording.series(mistakes.map(finding => wording.game_name(finding.game, current.children)))
    note = Run { text: "You wrote something else for {games}.", style: wrong }
    is_in_pencil = mistakes.any(finding => current.paper.at(finding.game) is :pencil(_))
    if is_long and is_in_pencil { opening.push(note) } else { rest.push(note) }
  }

  if opening.is_empty() { return one_each(rest) }
  [one_each(opening).join([Run { text: "\n\n" }])] + one_each(rest)
}

// Splits a paragraph only if it's longer than a page.
fn pages(paragraphs: [Paragraph], columns: Size, rows: Size) -> List<List<Line>> {
  var found = List<List<Line>>()
  for paragraph in paragraphs {
    lines = tui.wrap(paragraph, columns)
    for piece in lines.chunks(rows) {
      if edit found.last() is some(page) and page.size + 1 + piece.size <= rows {
        page.push([])
        page.extend(piece)
      } else {
        found.push(piece)
      }
    }
  }

  found
}

fn hint_pages(current: Round, open: OpenHint, columns: Size, rows: Size) -> List<List<Line>> {
  if open.page is none { return pages(one_each(nudge(current, open)), columns, rows) }
  is_long = pages(explanation(current, open, is_long: false), columns, rows).size > 1
  pages(explanation(current, open, is_long), columns, rows)
}

fn draw(edit frame: tui.Frame, current: Round, open: OpenHint) {
  footer_row = frame.rows - 1
  all_pages = hint_pages(current, open, frame.columns, footer_row)
  page = (open.page else 0) % all_pages.size
  for row, line in all_pages[page] { frame.put_row(0, row, line) }
  footer = if open.page is none {
    "h explain  Esc close"
  } else if all_pages.size > 1 {
    "h more ({page + 1}/{all_pages.size})  Enter write it in"
  } else {
    "Enter write it in  Esc close"
  }

  frame.put(0, footer_row, footer, faint)
}

pub fn show(current: Round, open: OpenHint) {
  title = if open.found.argument is :step(technique, _) {
    "Hint: {technique.title}"
  } else {
    "Hint"
  }

  ui.panel(title, width: :fill, padding: (1, 0), border_style: hinted, () => {
    ui.canvas((edit frame) => draw(edit frame, current, open))
  })
}
