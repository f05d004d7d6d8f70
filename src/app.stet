// The state of the whole program: the menu's choices, and the puzzle in play.
import ./grade { Grade }
import ./keyboard
import ./round { PuzzleNumber, Round }

// A number that's picked at random is short enough to read out to a class.
const max_random_number = 9999

// The ways to leave a puzzle for good.
pub type Exit = quit | new_puzzle

// The menu is shown whenever there's no puzzle, too. Opening it keeps the puzzle in play.
pub data App {
  level: Grade = :pawn,
  number: PuzzleNumber? = none,
  current: Round? = none,
  is_choosing: Bool = false,
  is_reading_rules: Bool = false,
  exit_to_confirm: Exit? = none,
  keyboard_notice: keyboard.Notice = :absent,
}

// Ignores a leading zero, and a digit that would overflow.
pub fn App.type_digit(edit self, digit: Int) {
  longer = "{@number else 0}{digit}".to_int() else return
  @number = PuzzleNumber.of(longer)
}

pub fn App.delete_digit(edit self) { @number = PuzzleNumber.of((@number else 0) / 10) }

pub fn App.start(edit self) {
  number = @number.take() else (1 + Random.below(max_random_number))
  @current = Round.new(@level, number)
  @is_choosing = false
}

pub fn App.has_work_to_lose(self) -> Bool { @current is some(current) and current.is_under_way() }
