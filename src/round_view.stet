// The screen of a puzzle in play, and what each key does there.
import extra/term_ui as ui
import extra/tui { Key, Run, Style }
import ./crosstable
import ./hint_panel
import ./key_presses { is_typed }
import ./notices
import ./round { Round }
import ./styles { faint, plain, right, strong, wrong }
import ./tournament { Tournament, players }
import ./wording
import ./workbook { Workbook }

fn heading(current: Round, book: Workbook?) {
  ui.row(gap: 2, () => {
    ui.label("The Smudged Tournament Sheet", style: strong, width: :fill)
    if book is some(own) { ui.label(own.pupil.spelling, style: strong) }
    ui.label("{current.level.title} puzzle {current.number}")
  })
}

fn remarks(current: Round, book: Workbook?) {
  verdict = current.verdict()

  // The largest puzzle leaves no row to spare, so notices share this one.
  ui.row(gap: 2, () => {
    ui.label("What the children said", style: faint, width: :fill)
    notices.show(book)
  })

  for source, said in current.problem.clues {
    heard = wording.remark(said, current.children) else continue
    style = crosstable.highlight(current, verdict, source) else plain
    ui.styled_text([
      Run {
        text: "{source + 1}. {heard.speaker}:".pad_end(12),
        style: Style { ..style, bold: true },
      },
      Run { text: heard.words, style },
    ])
  }
}

// The list of keys on the bottom line has no room for this one.
fn offer_hint(current: Round) {
  if not current.paper.legible.is_settled(current.cursor) { ui.text("t  hint for this game") }
}

fn prompt(current: Round) {
  player = current.children[current.cursor.player].title
  opponent = current.children[current.cursor.opponent].title
  ui.text("How did {player} do against {opponent}?", style: strong)
  if current.paper.legible.is_settled(current.cursor) {
    ui.text("This result wasn't smudged, so it can't be changed.")
  } else if current.uses_pencil {
    ui.text("Mark what's still possible:\nw  may have won\nd  may have drawn\nl  may have lost")
  } else {
    ui.text("Write the result:\nw  won   1\nd  drew  ½\nl  lost  0")
  }

  offer_hint(current)
  ui.text("{current.games_left().with_noun("game", "games")} to go", style: faint)
}

fn congratulations(current: Round, played: Tournament) {
  ui.text("Apres! Well done!", style: right)
  ui.text("The sheet is restored, with {wording.hint_count(current.hints_used())}.")
  everyone = players(played.size)
  leaders =
    everyone.filter(player => everyone.all(other => played.score(other) <= played.score(player)))
  names = wording.series(leaders.map(player => "{current.children[player].title}"))
  ui.text("Now the prize can go to {names}.")
  ui.text("Press n for another puzzle.", style: faint)
}

fn side_panel(title: Str, children: fn()) {
  ui.panel(title, width: :fill, gap: 1, padding: (1, 0), children)
}

fn status(current: Round) {
  match current.verdict() {
    :unfinished =>
      side_panel(if current.uses_pencil { "Pencil" } else { "Pen" }, () => prompt(current))
    :breaks(broken) => side_panel("Not yet", () => {
      clues = wording.clue_names(current.problem.clues, broken, current.children)
      ui.text("The sheet is full, but it doesn't fit {clues}.", style: wrong)
      ui.text("Look for the slip, or press h for a hint.")
      offer_hint(current)
    })
    :solved(played) => side_panel("Solved", () => congratulations(current, played))
  }
}

fn side(current: Round) {
  match current.hint_panel {
    :closed => status(current)
    :open(open) => hint_panel.show(current, open)
    :no_hint => side_panel("Hint", () => ui.text("No hint for this game. Press h for another."))
  }
}

const arrows: [(Key, Int, Int); 4] = [(:up, -1, 0), (:down, 1, 0), (:left, 0, -1), (:right, 0, 1)]

fn handle_keys(edit current: Round) {
  for (key, down, across) in arrows {
    if ui.is_pressed(key) { current.move_cursor(down, across) }
  }

  if is_typed("w1") { current.enter(:win) }
  if is_typed("d=5") { current.enter(:draw) }
  if is_typed("l0") { current.enter(:loss) }
  if is_typed("p ") { current.change_tool() }
  if is_typed("x") or ui.is_pressed(:backspace) or ui.is_pressed(:delete) { current.erase() }
  if is_typed("u") { current.undo() }
  if is_typed("h") { current.ask_for_hint() }
  if is_typed("t") { current.ask_about_game() }
  if ui.is_pressed(:enter) { current.follow_hint() }
  if ui.is_pressed(:escape) { current.close_hint() }
}

pub fn show(edit current: Round, book: Workbook? = none) {
  ui.column(height: :fill, padding: (1, 0), () => {
    heading(current, book)
    ui.row(height: :fill, () => {
      crosstable.show(current)
      side(current)
    })

    remarks(current, book)
    other_tool = if current.uses_pencil { "pen" } else { "pencil" }
    ui.label(
      "arrows move  p {other_tool}  x rub out  u undo  h hint  n new  ? rules  q quit",
      style: faint,
    )
  })

  handle_keys(edit current)
}
