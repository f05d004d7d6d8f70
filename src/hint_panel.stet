// Shows a hint: first where to look, and then the explanation, a page at a time.
import extra/term_ui as ui
import extra/tui { Run }
import ./hint
import ./round { OpenHint, Round }
import ./styles { faint, hinted, wrong }
import ./tournament { all_games }
import ./wording

type Line = List<Run>

fn nudge(current: Round, open: OpenHint) -> List<Run> {
  if open.words.sources.is_empty() { return [Run { text: "Look at your pencil marks." }] }
  [
    Run { text: "Look at {current.clue_names(open.words.sources)}." },
    Run { text: "What can you tell about {current.game_name(open.found.findings[0].game)}?" },
  ]
}

fn explanation(current: Round, open: OpenHint) -> List<Run> {
  var paragraphs = List<Run>()

  // This comes first, since what a row "shows" would look false without it.
  if all_games(current.level.size).any(game => current.is_set_aside(game)) {
    paragraphs.push(Run {
      text: "Don't count your underlined entries, which may or may not be right.",
    })
  }

  for text in open.words.paragraphs { paragraphs.push(Run { text }) }
  paragraphs.push(Run { text: "→ {open.words.conclusion}", style: hinted })
  mistakes = open.found.findings.filter(finding => hint.contradicts(current.paper, finding))
  if not mistakes.is_empty() {
    games = wording.series(mistakes.map(finding => current.game_name(finding.game)))
    paragraphs.push(Run { text: "You wrote something else for {games}.", style: wrong })
  }

  paragraphs
}

// Splits a paragraph only if it's longer than a page.
fn pages(paragraphs: [Run], columns: Size, rows: Size) -> List<List<Line>> {
  var found = List<List<Line>>()
  for paragraph in paragraphs {
    lines = tui.wrap([copy paragraph], columns)
    for piece in lines.chunks(rows) {
      if edit found.last() is some(page) and page.size + 1 + piece.size <= rows {
        page.push([])
        page.extend(piece)
      } else {
        found.push(piece)
      }
    }
  }

  found
}

fn draw(edit frame: tui.Frame, current: Round, open: OpenHint) {
  paragraphs = if open.page is none { nudge(current, open) } else { explanation(current, open) }
  footer_row = frame.rows - 1
  all_pages = pages(paragraphs, frame.columns, footer_row)
  page = (open.page else 0) % all_pages.size
  for row, line in all_pages[page] { frame.put_row(0, row, line) }
  footer = if open.page is none {
    "h explain  Esc close"
  } else if all_pages.size > 1 {
    "h more ({page + 1}/{all_pages.size})  Enter write it in"
  } else {
    "Enter write it in  Esc close"
  }

  frame.put(0, footer_row, footer, faint)
}

pub fn show(current: Round, open: OpenHint) {
  title = if open.found.argument is :step(technique, _) {
    "Hint: {technique.title}"
  } else {
    "Hint"
  }

  ui.panel(title, width: :fill, padding: (1, 0), border_style: hinted, () => {
    ui.canvas((edit frame) => draw(edit frame, current, open))
  })
}
