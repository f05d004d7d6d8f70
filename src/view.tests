import random
import extra/tui
import ./desk { Desk, smallest_size, usual_size }
import ./key_codes { backspace_key, down_key, escape_key, right_key }
import ./name { Name }
import ./outcome { Outcome }
import ./round { Round }
import ./screen_parts { square, table_row }
import ./sheet { Entry, Sheet }
import ./tournament { Player, all_games, players }
import ./wording
import ./work { Found, PuzzleId, Slot }
import ./workbook { Workbook }

// The screen after these keys are typed, beginning at the menu.
fn from_menu(typed: Str) -> Text {
  var desk = Desk.at_menu()
  desk.press(typed)
}

test "the menu starts the grade and the number that were chosen" {
  expect from_menu("{down_key}{down_key}0429{backspace_key}\r").contains("Bishop puzzle 42\n")
  expect from_menu("9".repeat(30) + "\r").contains("Pawn puzzle {"9".repeat(18)}\n")
}

test "with no number, it picks one" { expect from_menu("\r").contains("Pawn puzzle") }

test "a visit to the menu or the rules keeps the pupil's work" {
  expect from_menu("1\rw" + each("n", "?") + escape_key) == from_menu("1\rw")
}

test "the rules fit on the screen" { expect from_menu("?").contains("gets the opposite.") }

test "the puzzle and the rules mention t" {
  drawn = from_menu(each("1\r", "{down_key.repeat(4)}10\r") + each("", "p"))
  expect drawn.contains("t  hint for this game") and drawn.contains("games to go")
  expect from_menu("?").contains("t                hint for this game")
}

test "q asks first if there's work to lose" {
  (typed, quits) =
    each(("q", true), ("1\rq", true), ("1\rwq", false), ("1\rwqy", true), ("1\rwqny", false))
  var desk = Desk.at_menu()
  _ = desk.press(typed)
  expect desk.session.has_quit() == quits
  expect from_menu("1\rwqln") == from_menu("1\rw")
}

test "so does starting another puzzle" {
  expect from_menu("1\rwn\r").contains("lose your work")
  expect from_menu("1\rwn\r" + each("n", escape_key, "\rn")) == from_menu("1\rw")
  expect from_menu("1\rwn2\ry") == from_menu("2\r")
  expect from_menu("1\rn2\r") == from_menu("2\r")
}

test "starting a puzzle, even the same one, begins with no hints counted" {
  solve = "hh\r".repeat(6)
  expect from_menu("1\rdhh\r{solve}{solve}n1\r{solve}").contains("restored, with 6 hints.")
}

fn has_work(current: Round) -> Bool {
  current.paper != Sheet.new(current.problem.legible) and current.verdict() is not :solved(_)
}

// Whether the sheet is still there, or one undo would bring it back.
fn can_get_back(desk: Desk, earlier: Round) -> Bool {
  var current = desk.state.current else return false
  if desk.session.has_quit() or current.problem.clues != earlier.problem.clues { return false }
  if current.paper == earlier.paper { return true }
  current.undo()
  current.paper == earlier.paper
}

// The keys are drawn from those that the screen listens for, so a new one is tried too.
test "no key loses a pupil's work, unless they've been asked and have said yes" {
  var desk = Desk.at_menu(), rng = random.new(each(0..20))
  var drawn = desk.press("1\rw")
  for _ in 0..150 {
    earlier = desk.current()
    event = rng.choice(desk.session.active_events()) else panic("some key does something")
    has_agreed = drawn.contains("lose your work") and event is :key(:char('y' | 'Y'), _)
    is_undo = drawn.contains("u undo") and event is :key(:char('u' | 'U'), _)
    desk.session.send_event(event)
    drawn = desk.press("")
    if has_work(earlier) and not has_agreed and not is_undo { expect can_get_back(desk, earlier) }

    // The next pupil sits down.
    if desk.session.has_quit() {
      desk = Desk.at_menu()
      drawn = desk.press("1\rw")
    }
  }
}

test "a small window says so, and loses nothing" {
  var desk = Desk.at_menu()
  before = desk.press("1\rwhh")
  desk.session.resize(each((79, 23), (80, 22), (20, 3)))
  expect desk.press("").contains("Please make the")
  desk.session.resize(smallest_size)
  expect desk.press("") == before
}

const notice = "Switch the keyboard to English."

// Whether `drawn` is `before` with the notice as its bottom line.
fn adds_notice(before: Str, drawn: Str) -> Bool {
  lines = drawn.lines()
  last = lines.size - 1
  lines[last].trim() == notice and lines[..last] == before.lines()[..last]
}

const no_hint = "No hint for this game. Press h for another."

test "a key that does something takes away the words that there's no hint, and does its work" {
  var desk = Desk.at_puzzle(:pawn, 1, usual_size), twin = Desk.at_puzzle(:pawn, 1, usual_size)
  before = "hh\rtt\r"
  expect desk.press(before + "t").contains(no_hint)
  typed = each(down_key, "w", "x", "p", "u", "h", escape_key, "n{escape_key}", "??", "qn", "q")
  expect desk.press(typed) == twin.press(before + typed)
}

test "a key that does nothing leaves them" {
  var desk = Desk.at_puzzle(:pawn, 1, usual_size)
  drawn = desk.press(down_key + "t")
  expect drawn.contains(no_hint)
  expect desk.press(each("t", "w", "x", "u", "\r", "z", "\t")) == drawn
  expect adds_notice(drawn, desk.press("տ"))
}

test "an Armenian or Russian letter asks for English, until the next key" {
  var desk = Desk.at_puzzle(:pawn, 1, usual_size)
  before = desk.press("")
  expect adds_notice(before, desk.press(each("ո", "Ք", "և", "ц")))
  drawn = desk.press("w")
  expect drawn.contains("Davit  │ × [ 1 ]") and drawn.contains("u undo")
  expect not drawn.contains(notice)
}

test "it leaves a question open" {
  var desk = Desk.at_puzzle(:pawn, 1, usual_size)
  puzzle = desk.press("w")
  question = desk.press("q")
  expect question.contains("lose your work") and adds_notice(question, desk.press("յ"))
  expect desk.press("n") == puzzle
}

test "it leaves the menu, the rules and a hint as they were" {
  var desk = Desk.at_puzzle(:pawn, 1, usual_size)
  before = desk.press(each("n", "?", "h", "hh"))
  expect adds_notice(before, desk.press("յ"))
}

test "a key that the screen doesn't listen for neither brings the notice nor takes it away" {
  var desk = Desk.at_puzzle(:pawn, 1, usual_size)
  before = desk.press(each("", "n", "?", "hh", "wq"))
  other = each("z", "é", "λ", "։", "№", "\t", "\x1bOP")
  expect desk.press(other) == before
  expect adds_notice(before, desk.press("ո" + other + other))
}

test "under a question, only an answer takes the notice away" {
  var desk = Desk.at_puzzle(:pawn, 1, usual_size)
  question = desk.press("wq")
  expect adds_notice(
    question,
    desk.press("ո" + each("w", "q", "\r", down_key, "\x1b[5~", "\x1b[6~")),
  )
}

const armenian_and_russian = """
  աբգդեզէըթժիլխծկհձղճմյնշոչպջռսվտրցւփքօֆև ԱԲԳԴԵԶԷԸԹԺԻԼԽԾԿՀՁՂՃՄՅՆՇՈՉՊՋՌՍՎՏՐՑՒՓՔՕՖ
  абвгдеёжзийклмнопрстуфхцчшщъыьэюя АБВГДЕЁЖЗИЙКЛМНОПРСТУФХЦЧШЩЪЫЬЭЮЯ
  """

fn catches_the_eye(style: tui.Style) -> Bool { style.bold and style.reverse and not style.dim }

// The library always lists Tab, and a dialog's keys for scrolling, though we have no use for them.
fn Desk.keys_listened_for(self) -> List<tui.Event> {
  @session.active_events().filter(event => match event {
    :key(:tab, _) => false
    :key(:page_up | :page_down, _) => @state.exit_to_confirm is none
    else => event is :key(_, _)
  })
}

// Two pupils press the same keys, drawn from those that the screen listens for, so a new screen is
// tried too. Before each key, one of them types a letter of the wrong alphabet.
test "on any screen, every such letter is answered and does nothing else" {
  seed = each(0..10)
  var desk = Desk.at_menu(), twin = Desk.at_menu(), rng = random.new(seed)
  start = "{down_key.repeat(seed % 5)}1\rw"
  (_, _) = (desk.press(start), twin.press(start))
  var letters = armenian_and_russian.char_list().filter(char => not char.is_space())
  rng.shuffle(edit letters)
  for letter in letters {
    // A puzzle that's picked at random wouldn't be the same for both.
    if twin.state.number is none { (desk.state.number, twin.state.number) = (7, 7) }
    size = if rng.below(10) == 0 { (60, 10) } else { smallest_size }
    desk.session.resize(size)
    twin.session.resize(size)
    before = twin.frame()
    expect desk.frame().runs() == before.runs()
    expect adds_notice(before.text(), desk.press("{letter}"))

    answer = desk.frame().runs()
    expect answer[..size.1 - 1] == before.runs()[..size.1 - 1]
    expect answer[size.1 - 1].any(run => run.text.contains(notice) and catches_the_eye(run.style))

    event = rng.choice(twin.keys_listened_for()) else panic("some key does something")
    desk.session.send_event(event)
    twin.session.send_event(event)
    expect desk.frame().runs() == twin.frame().runs()
    expect desk.session.has_quit() == twin.session.has_quit()
    if twin.session.has_quit() {
      (desk, twin) = (Desk.at_menu(), Desk.at_menu())
      (_, _) = (desk.press(start), twin.press(start))
    }
  }
}

table mirrored(char: Char) -> Char {
  '1'  => '0'
  '0'  => '1'
  'w'  => 'l'
  'l'  => 'w'
  else => char
}

fn square_for(entry: Entry) -> Text {
  match entry {
    :blank => "░░░"
    :ink(:win) => " 1 "
    :ink(:draw) => " ½ "
    :ink(:loss) => " 0 "
    :pencil(marks) => Outcome.all
      .map(ending => if marks.has(ending) { ending.name.first_bytes(1) } else { "·" })
      .join("")
  }
}

// A total is shown if it's a clue, and they all are once the puzzle is solved.
fn total_for(current: Round, player: Player) -> Text {
  if current.verdict() is :solved(played) { return wording.score(played.score(player)) }
  for said in current.problem.clues {
    if said is :total(owner, halves) and owner == player { return wording.score(halves) }
  }

  "░░░"
}

test "whatever is typed, the screen shows every clue, and opposite results for opponents" {
  var desk = Desk.at_menu(), rng = random.new(each(0..4))
  _ = desk.press("{down_key.repeat(each(0..5))}{1 + rng.below(999)}\r")
  choices: List<Str> = [
    "w",
    "d",
    "l",
    "p",
    "x",
    "u",
    "h",
    "t",
    "\r",
    escape_key,
    down_key,
    right_key,
  ]
  for _ in 0..150 {
    drawn = desk.press(choices[rng.below(choices.size)])
    current = desk.current()
    for source, said in current.problem.clues {
      heard = wording.remark(said, current.children) else continue
      expect drawn.contains("{source + 1}. {heard.speaker}:".pad_end(12) + heard.words)
    }

    for player in players(current.level.size) {
      expect table_row(drawn, player).starts_with(" {current.children[player].title}")
      expect screen_parts.total(drawn, player, current.level.size) == total_for(current, player)
    }

    for game in all_games(current.level.size) {
      own = square(drawn, game)
      expect own == square_for(current.paper.at(game))
      expect square(drawn, game.reversed()).char_list() == own.char_list().reversed().map(mirrored)
    }
  }
}

// Opens a puzzle as main does in a class, when the folder has nothing new.
fn Desk.open_in_class(edit self, puzzle: PuzzleId) {
  edit book = @state.book else panic("the pupil is in a class")
  @state.current = book.open(puzzle, :missing)
  @state.level = puzzle.level
}

test "the longest name and both notices fit with the largest puzzle, the menu and the rules" {
  pupil = Name.of("W".repeat(20)) else panic("that's a name")
  puzzle = PuzzleId { level: :queen, number: each(10, Int.max_value()) }  // 10 has six remarks.
  var alone = Desk.at_menu(), desk = Desk.at_menu()
  desk.state.begin(Workbook.new(pupil, Found { damaged: [Slot { key: pupil.key(), puzzle }] }))
  alone.state.open(puzzle)
  desk.open_in_class(PuzzleId { level: :pawn, number: 1 })
  _ = desk.press("h")
  expect desk.state.record_work()
  desk.open_in_class(puzzle)
  for key in ["", "n", "?"] {
    (usual, drawn) = (alone.press(key), desk.press(key))
    expect drawn.contains("Some of your saved work couldn't be read. Your work isn't being saved.")
    if key == "" {
      expect drawn.contains("{pupil}  Queen puzzle {puzzle.number}")
    }

    if key == "n" {
      expect drawn.contains(pupil.spelling) and drawn.contains("c carry on with")
    }

    for line in usual.lines()[1..] {
      expect drawn.contains(line) or line.contains("What the children said")
    }
  }
}

test "Enter explains a hint, then writes it in, and also closes the rules" {
  var desk = Desk.at_puzzle(:pawn, 1, usual_size)
  explained = desk.press("h\r")
  expect explained.contains("→ Davit didn't draw")
    and explained.contains("Davit  │ × [░░░]░░░│░░░│")
  written = desk.press("\r")
  expect written.contains("Davit  │ × [w·l]w·l│w·l│")
  expect desk.press("?").contains("How to play")
  expect desk.press("\r") == written
}

test "a small window takes no writing, and q still asks there" {
  var desk = Desk.at_puzzle(:pawn, 1, usual_size)
  _ = desk.press("w")
  desk.session.resize((60, 10))
  expect desk.press("lq").contains("Quit, and lose your work on this puzzle?")
  _ = desk.press("n")
  desk.session.resize(usual_size)
  expect desk.press("").contains("Davit  │ × [ 1 ]░░░│░░░│")
}
