// Shows a hint: first where to look, and then the explanation, a page at a time.
import extra/term_ui as ui
import extra/tui { Run }
import ./hint
import ./round { OpenHint, Round }
import ./styles { faint, hinted, strong, wrong }
import ./tournament { Game, all_games }
import ./wording

type Line = List<Run>
type Paragraph = List<Run>

fn one_each(runs: [Run]) -> List<Paragraph> { runs.map(run => [run]) }

fn nudge(current: Round, open: OpenHint) -> List<Run> {
  if open.words.sources.is_empty() { return [Run { text: "Look at your pencil marks." }] }
  clues = wording.clue_names(current.problem.clues, open.words.sources, current.children)
  game = wording.game_name(open.subject, current.children)
  [Run { text: "Look at {clues}." }, Run { text: "What can you tell about {game}?" }]
}

fn warnings(current: Round, open: OpenHint) -> List<Run> {
  var found = List<Run>()

  // This comes first, since what a row "shows" would look false without it.
  if all_games(current.level.size).any(game => current.is_underlined(game)) {
    found.push(Run { text: "Don't count your underlined entries, which may or may not be right." })
  }

  if open.found.findings.any(finding => hint.widens_marks(current.paper, finding)) {
    found.push(Run { text: "Writing this in replaces some of your pencil marks.", style: strong })
  }

  found
}

// The games for which the hint flatly contradicts the sheet.
fn mistakes(current: Round, open: OpenHint) -> List<Game> {
  open.found.findings
    .filter(finding => hint.contradicts(current.paper, finding))
    .map(finding => finding.game)
}

fn correction(current: Round, games: [Game]) -> List<Run> {
  if games.is_empty() { return [] }
  names = wording.series(games.map(game => wording.game_name(game, current.children)))
  [Run { text: "You wrote something else for {names}.", style: wrong }]
}

// The opening is made one paragraph, which keeps it all on the first page.
fn explanation(open: OpenHint, opening: [Run], ending: [Run]) -> List<Paragraph> {
  var rest = open.words.paragraphs.map(text => Run { text })
  rest.push(Run { text: "→ {open.words.conclusion}", style: hinted })
  rest.extend(ending)
  if opening.is_empty() { return one_each(rest) }
  [one_each(opening).join([Run { text: "\n\n" }])] + one_each(rest)
}

// Splits a paragraph only if it's longer than a page.
fn pages(paragraphs: [Paragraph], columns: Size, rows: Size) -> List<List<Line>> {
  var found = List<List<Line>>()
  for paragraph in paragraphs {
    lines = tui.wrap(paragraph, columns)
    for piece in lines.chunks(rows) {
      if edit found.last() is some(page) and page.size + 1 + piece.size <= rows {
        page.push([])
        page.extend(piece)
      } else {
        found.push(piece)
      }
    }
  }

  found
}

fn hint_pages(current: Round, open: OpenHint, columns: Size, rows: Size) -> List<List<Line>> {
  if open.page is none { return pages(one_each(nudge(current, open)), columns, rows) }
  (opening, mistaken) = (warnings(current, open), mistakes(current, open))
  note = correction(current, mistaken)
  laid_out = pages(explanation(open, opening, ending: note), columns, rows)

  // Enter works on any page, and mustn't replace pencil marks before the pupil has been told. So a
  // correction of those moves to the opening if there's more than one page, which only laying the
  // explanation out can show.
  is_in_pencil = mistaken.any(game => current.paper.at(game) is :pencil(_))
  if laid_out.size == 1 or not is_in_pencil { return laid_out }
  pages(explanation(open, opening + note, ending: []), columns, rows)
}

fn draw(edit frame: tui.Frame, current: Round, open: OpenHint) {
  footer_row = frame.rows - 1
  all_pages = hint_pages(current, open, frame.columns, footer_row)
  page = (open.page else 0) % all_pages.size
  for row, line in all_pages[page] { frame.put_row(0, row, line) }
  footer = if open.page is none {
    "h explain  Esc close"
  } else if all_pages.size > 1 {
    "h more ({page + 1}/{all_pages.size})  Enter write it in"
  } else {
    "Enter write it in  Esc close"
  }

  frame.put(0, footer_row, footer, faint)
}

pub fn show(current: Round, open: OpenHint) {
  title = if open.found.argument is :step(technique, _) {
    "Hint: {technique.title}"
  } else {
    "Hint"
  }

  ui.panel(title, width: :fill, padding: (1, 0), border_style: hinted, () => {
    ui.canvas((edit frame) => draw(edit frame, current, open))
  })
}
