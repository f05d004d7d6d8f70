// Chooses which screen to show, and draws those around a puzzle: the menu and the rules.
import extra/term_ui as ui
import ./app { App, Exit }
import ./grade { Grade }
import ./wrong_alphabet
import ./key_presses { is_typed }
import ./notices
import ./question
import ./round_view
import ./styles { faint, strong }

// The largest puzzle needs this much. With less, a clue could be cut off.
const min_columns = 80
const min_rows = 23

const story = """
  Somebody spilled apricot juice on the chess club's results! A few figures
  can still be read, and the children remember a little. Can you restore the
  sheet? You never need to guess.
  """

const rules = """
  Everyone played everyone else once. A win is 1 point, a draw ½, a loss 0.
  Read along a row to see how that child did. Smudges look like this: ░░░

  Every total and remark is true. "Level" and "ahead" are about total points.
  If a remark speaks of "the winner" or "the one who came last", then nobody
  shared that place. There is one answer, and you can reason it out.

  arrows           move
  w  d  l          won, drew, lost (or 1, = or 5, 0)
  p or Space       change between pen and pencil
  x or Backspace   rub out
  u                undo
  h                hint: where to look. Press again to hear why.
  t                hint for this game, the one under the cursor
  n                new puzzle

  Use the pencil for what's still possible: wd· means "won or drew".
  Whatever you write, the opponent's square gets the opposite.
  """

table summary(level: Grade) -> Str {
  :pawn   => "count a row's points, wins, draws and losses"
  :knight => "use half points to find the draws"
  :bishop => "compare one child's score with another's"
  :rook   => "work out who came first or last"
  :queen  => "add two or three children's scores together"
}

fn leave(edit state: App, exit: Exit) {
  state.exit_to_confirm = none
  match exit {
    :quit => ui.quit()
    :new_puzzle => state.start()
  }
}

// On a keyboard, q is next to w and n is next to h, so either may be a slip.
fn ask_to_leave(edit state: App, exit: Exit) {
  if state.has_work_to_lose(exit) { state.exit_to_confirm = exit } else { leave(edit state, exit) }
}

fn menu(edit state: App) {
  unfinished = state.book?.unfinished()
  pupil = if state.book is some(book) { " · {book.pupil}" } else { "" }
  ui.panel("The Smudged Tournament Sheet{pupil}", height: :fill, gap: 1, padding: (1, 1), () => {
    ui.text(story)
    ui.label("Each grade needs a new kind of reasoning:", style: strong)
    chosen = ui.list(
      "grades",
      Grade.all.size,
      Int(state.level),
      height: :fixed(Grade.all.size),
      row => {
        level = Grade.all[row]
        pointer = if level == state.level { ">" } else { " " }
        ui.label("{pointer} {level.title.pad_end(7)} {level.size} players   {summary(level)}")
      },
    )
    state.level = Grade.all[chosen]
    number = if state.number is some(typed) { "{typed}_" } else { "any" }
    ui.label("Puzzle number: {number}", style: strong)
    ui.label("Type a number to get the same puzzle as the rest of the class.")
    if unfinished is some(puzzle) { ui.label("c carry on with {puzzle.title()}", style: strong) }
  })

  notices.show(state.book)
  back = if state.current is none { "" } else { "Esc back to your puzzle  " }
  ui.label(" ↑↓ grade  Enter start  {back}? rules  q quit", style: faint)
  for digit in 0..=9 {
    if is_typed("{digit}") { state.type_digit(digit) }
  }

  if ui.is_pressed(:backspace) { state.delete_digit() }
  if ui.is_pressed(:enter) { ask_to_leave(edit state, :new_puzzle) }
  if unfinished is some(puzzle) and is_typed("c") { state.open(puzzle) }
  if ui.is_pressed(:escape) { state.is_choosing = false }
}

fn rules_page(edit state: App) {
  ui.panel("How to play", height: :fill, padding: (1, 0), () => ui.text(rules))
  notices.show(state.book)
  ui.label(" Esc back", style: faint)
  if ui.is_pressed(:escape) or ui.is_pressed(:enter) { state.is_reading_rules = false }
}

fn exit_dialog(edit state: App, exit: Exit) {
  (question, yes) = match exit {
    :quit if state.book is not none => ("Quit, and lose your unsaved work?", "quit")
    :quit => ("Quit, and lose your work on this puzzle?", "quit")
    :new_puzzle => ("Start a new puzzle, and lose your work?", "new puzzle")
  }

  ui.dialog("exit", question, () => {
    ui.label(" y {yes}   n keep playing")
    if is_typed("y") { leave(edit state, exit) }
    if is_typed("n") or ui.is_pressed(:escape) {
      state.exit_to_confirm = none
      state.is_choosing = false
    }

    wrong_alphabet.keep_if_unheard(edit state.alphabet_notice)
  })
}

fn screen(edit state: App) {
  if edit state.name_question is some(asked) { return question.show(edit asked) }
  if state.is_reading_rules {
    rules_page(edit state)
  } else if not state.is_choosing and edit state.current is some(current) {
    round_view.show(edit current, state.book)
    if is_typed("n") { state.is_choosing = true }
  } else {
    menu(edit state)
  }

  if is_typed("?") { state.is_reading_rules = not state.is_reading_rules }
}

pub fn show(edit state: App) {
  before = state.situation()
  key_presses.ignore_ctrl_z()
  wrong_alphabet.watch(edit state.alphabet_notice)
  ui.with_size((columns, rows) => {
    if columns >= min_columns and rows >= min_rows {
      screen(edit state)
    } else {
      ui.text("Please make the window at least {min_columns} by {min_rows}, or press q to quit.")
    }
  })

  if is_typed("q") { ask_to_leave(edit state, :quit) }
  state.dismiss_no_hint_if_changed(before)
  if state.exit_to_confirm is some(exit) { exit_dialog(edit state, exit) }
  wrong_alphabet.keep_if_unheard(edit state.alphabet_notice)
  wrong_alphabet.show(state.alphabet_notice)
}
