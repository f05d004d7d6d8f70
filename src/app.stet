// The state of the whole program: the menu's choices, and the puzzle in play.
import ./grade { Grade }
import ./wrong_alphabet
import ./question { Question }
import ./round { PuzzleNumber, Round }
import ./sheet { Sheet }
import ./tournament { Game }
import ./work { PuzzleId }
import ./workbook { Workbook }

// A number that's picked at random is short enough to read out to a class.
const max_random_number = 9999

// The ways to leave a puzzle that can lose work, and so may have to be confirmed.
pub type Exit = quit | new_puzzle

// The menu is shown whenever there's no puzzle, too. Opening it keeps the puzzle in play.
pub data App {
  level: Grade = :pawn,
  number: PuzzleNumber? = none,
  current: Round? = none,
  to_open: PuzzleId? = none,  // This waits for main to look in the class folder.
  is_choosing: Bool = false,
  is_reading_rules: Bool = false,
  exit_to_confirm: Exit? = none,
  alphabet_notice: wrong_alphabet.Notice = :absent,
  name_question: Question? = none,
  skips_menu: Bool = false,
  book: Workbook? = none,  // Only a pupil in a class has one.
}

// Ignores a leading zero, and a digit that would overflow.
pub fn App.type_digit(edit self, digit: Int) {
  longer = "{@number else 0}{digit}".to_int() else return
  @number = PuzzleNumber.of(longer)
}

pub fn App.delete_digit(edit self) { @number = PuzzleNumber.of((@number else 0) / 10) }

pub fn App.open(edit self, puzzle: PuzzleId) {
  if @book is none { @current = Round.new(puzzle.level, puzzle.number) } else { @to_open = puzzle }
  @level = puzzle.level
  @number = none
  @is_choosing = false
}

pub fn App.start(edit self) {
  @open(PuzzleId { level: @level, number: @number else (1 + Random.below(max_random_number)) })
}

// Call this once it's known who is playing, with their workbook if they're in a class.
pub fn App.begin(edit self, take book: Workbook?) {
  @name_question = none
  @book = book
  if @skips_menu { @start() }
}

// Puts any new work in the workbook, and returns whether there was some.
pub fn App.record_work(edit self) -> Bool {
  edit book = @book else return false
  edit current = @current else return false
  if not current.take_new_work() { return false }
  book.record(current)
  true
}

// In a class, only quitting loses the work that waits to be saved.
pub fn App.has_work_to_lose(self, exit: Exit) -> Bool {
  claim if @book is some(book) { result == (exit is :quit and not book.is_saved()) }

  if @book is some(book) { return exit is :quit and not book.is_saved() }
  @current is some(current) and current.is_under_way()
}

// What a pupil has in front of her at a puzzle, apart from the hint panel. It's only compared.
pub data Situation { paper: Sheet, cursor: Game, uses_pencil: Bool }

// Returns none while she's away from the puzzle, or is being asked a question.
pub fn App.situation(self) -> Situation? {
  if @is_choosing or @is_reading_rules or @exit_to_confirm is not none { return none }
  current = try @current
  Situation { paper: current.paper, cursor: current.cursor, uses_pencil: current.uses_pencil }
}

// "No hint for this game" stays only through keys that change nothing.
pub fn App.dismiss_no_hint_if_changed(edit self, before: Situation?) {
  has_changed = @situation() != before
  edit current = @current else return
  if has_changed and current.hint_panel is :no_hint { current.close_hint() }
}
