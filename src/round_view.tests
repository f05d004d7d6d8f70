import random
import ./desk { Desk, usual_size }
import ./english
import ./grade { Grade }
import ./grid { Grid }
import ./key_codes { backspace_key, delete_key, down_key, escape_key, left_key, right_key, up_key }
import ./outcome { Outcome, Outcomes }
import ./reader
import ./samples { outcomes }
import ./screen_parts { panel_text, square }
import ./sheet { Entry, Sheet }
import ./tournament { Game, PlayerCount, all_games }

// Pawn puzzle 1 after these keys are typed. The smallest screen has to show the same as the usual
// one, less an empty row.
fn screen_after(keys: Str) -> Text {
  var small = Desk.at_puzzle(:pawn, 1), usual = Desk.at_puzzle(:pawn, 1, usual_size)
  drawn = usual.press(keys)
  expect without_empty_rows(small.press(keys)) == without_empty_rows(drawn)
  drawn
}

fn without_empty_rows(drawn: Str) -> Text {
  drawn.lines().filter(row => not row.replace("│", "").is_blank()).join("\n")
}

fn panel_after(keys: Str) -> Text { panel_text(screen_after(keys)) }

test "the screen shows the sheet and the remarks" {
  screen = screen_after("")
  expect screen.contains("Davit  │ × [░░░]░░░│░░░│ 1 ")
  expect screen.contains("Narek  │░░░│ 1 │ × │░░░│ ░░░")
  expect screen.contains("3. Ruben:   I didn't lose to Davit.")
}

test "a result appears with its opposite" {
  (keys, own, other) = each(("wW1", "1", "0"), ("dD=5", "½", "½"), ("lL0", "0", "1"))
  for key in keys.chars {
    screen = screen_after("{key}")
    expect screen.contains("Davit  │ × [ {own} ]") and screen.contains("Mariam │ {other} │ × │")
  }
}

test "so do pencil marks" {
  screen = screen_after("pwd")
  expect screen.contains("Davit  │ × [wd·]") and screen.contains("Mariam │·dl│ × │")
}

test "rubbing out and undoing clear both cells" {
  expect screen_after(each("wx", "w{backspace_key}", "w{delete_key}", "wu", "pwwp"))
    == screen_after("")
}

test "a legible result can't be typed over" {
  expect screen_after(down_key).contains("This result wasn't smudged")
  expect screen_after(down_key + each("l", "x", "pdp")) == screen_after(down_key)
}

// Fills in all but the game between Davit and Mariam, and comes back to that.
const all_but_one = "{right_key}w{right_key}l{down_key}l{down_key}w{down_key}{right_key}"

test "a full sheet is solved, or says which clues it breaks" {
  expect screen_after(all_but_one + "l").contains("The sheet is restored")
  expect screen_after(all_but_one + "l").contains("Narek  │ 0 │ 1 │ × │ 1 │ 2 ")
  expect screen_after(all_but_one + "w").contains("4, Davit's total and Mariam's total.")
}

test "a hint says where to look, then why, and then can be written in" {
  expect screen_after("h").contains("Look at remark 2.") and not screen_after("h").contains("→")
  expect screen_after("hh").contains("→ Davit didn't draw with Mariam")
  expect screen_after("hh\r").contains("Davit  │ × [w·l]w·l│w·l│")
  expect screen_after("hh{escape_key}") == screen_after("")
}

test "a hint closes when the sheet changes" {
  expect screen_after("hh\rhh").contains("→ Ruben beat Davit.")
  expect not screen_after("hh\rhh" + each("u", "x", "l")).contains("Hint")
}

test "a hint points out an entry that it contradicts" {
  expect screen_after("dhh").contains("You wrote something else for Davit")
  expect screen_after("whh").contains("→ Mariam beat Davit.")
  expect not screen_after("lhh").contains("You wrote something else")
}

const warning = "Writing this in replaces some of your pencil marks."

test "a hint warns before it replaces pencil marks, whether they're right or wrong" {
  marked = "{right_key}pwdhh"
  words = panel_after(marked)
  expect words.contains(warning)
  expect panel_after("{right_key}pdlhh") == words
  expect screen_after(marked + "\r").contains("Davit  │ × [w·l]w·l│")
  expect screen_after(marked + "\ru").contains("Davit  │ × [░░░]wd·│")
}

test "a pencil mark that's contradicted is called a mistake instead" {
  words = panel_after("{right_key}pdhh")
  expect words.contains("You wrote something else for Davit against Narek.")
  expect not words.contains(warning)
}

test "a hint that keeps or narrows pencil marks has no warning" {
  words = panel_after(each("{right_key}pwhh", "hh\rhh"))
  expect words.contains("→") and not words.contains(warning)
  expect not words.contains("You wrote something else")
  expect screen_after("{right_key}pwhh\r").contains("Davit  │ × [w·l]w··│")
}

// Marks each game in pencil at random, with a chance of ink or of nothing.
fn scribble_marks(edit current: Round, edit rng: random.Rng) {
  for _ in 0..current.level.size {
    for _ in 1..current.level.size {
      current.uses_pencil = rng.below(6) > 0
      for _ in 0..rng.below(3) { current.enter(Outcome.all[rng.below(3)]) }
      current.move_cursor(0, 1)
    }

    current.move_cursor(1, 0)
  }
}

// Enter works on any page, so the first is the only one that a pupil is sure to have seen.
test "no hint brings back a result that was ruled out in pencil, unless its first page said so" {
  number = each(1..=8)
  var desk = Desk.at_puzzle(each(Grade.all), number)
  var rng = random.new(number)
  scribble_marks(edit desk.current(), edit rng)
  asking = each("hh", "tt")
  while desk.current().verdict() is not :solved(_) {
    before = desk.current().paper
    _ = desk.press([down_key, right_key][rng.below(2)])
    said = panel_text(desk.press(asking))
    _ = desk.press("\r")
    var has_widened = false
    for game in all_games(desk.current().level.size) {
      :pencil(marks) = before.at(game) else continue
      written = Outcome.all.filter(ending => desk.current().paper.at(game).possible().has(ending))
      if written.all(ending => not marks.has(ending)) {
        expect said.contains("You wrote something else")
      } else if written.any(ending => not marks.has(ending)) {
        has_widened = true
      }
    }

    expect said.count(warning) == if has_widened { 1 } else { 0 }
  }
}

test "a hint that leaves out some of a row says so on its first page" {
  var desk = Desk.at_puzzle(:queen, 1)
  screen = desk.press("d{right_key}dhh\rhh")
  expect screen.contains("Gayane │ × [ ½ ] ½ │░░░│w·l│ 1 │")
  expect screen.contains("Gayane's row shows 1 point")
  expect screen.contains("underlined")
}

// The entry that a pupil would count in this square. They leave out one that's underlined only if
// the screen says something about that.
fn counted_entry(frame: tui.Frame, game: Game) -> Entry {
  drawn = frame.text()
  if screen_parts.is_underlined(frame, game) and drawn.contains("underlined") { return :blank }
  match square(drawn, game) {
    " 1 " => :ink(:win)
    " ½ " => :ink(:draw)
    " 0 " => :ink(:loss)
    marks => Entry.marked(outcomes(marks))
  }
}

fn sheet_on_screen(frame: tui.Frame, size: PlayerCount) -> Sheet {
  var seen = Sheet.new(Grid.blank(size))
  for game in all_games(size) {
    seen.write(game, counted_entry(frame, game))
    expect counted_entry(frame, game.reversed()) == seen.at(game.reversed())
  }

  seen
}

test "a doubting reader accepts each hint of the sheet on the screen, from its first page" {
  number = each(1..=4)
  var desk = Desk.at_puzzle(each(Grade.all), number)
  var rng = random.new(number)
  for _ in 0..60 {
    _ = desk.press(["w", "d", "l", "p", down_key, right_key][rng.below(6)])
  }

  asking = each("hh", "{down_key}{right_key}tt")
  while desk.current().verdict() is not :solved(_) {
    _ = desk.press(asking)
    if desk.current().hint_panel is not :open(_) { _ = desk.press("hh") }
    seen = sheet_on_screen(desk.frame(), desk.current().level.size)
    current = desk.current()
    :open(open) = current.hint_panel else panic("an unsolved sheet has a hint")
    expect reader.objection(open.found, seen, open.words, current.problem.clues, current.children)
      == none
    _ = desk.press("\r")
  }
}

test "a hint counts once, even after it's closed or undone" {
  again = each(
    "",
    "h{escape_key}h{escape_key}",
    "t{escape_key}h{escape_key}t{escape_key}",
    "hh\ru",
    "h{escape_key}wx",
  )
  screen = screen_after(again + "hh\r".repeat(6))
  expect screen.contains("The sheet is restored, with 6 hints.")
}

test "a conclusion is the same from either player's side" {
  inked = "hh\rh{escape_key}pl"
  expect screen_after("hh\rhh").contains("→ Ruben beat Davit.")
  expect screen_after(inked + "hh").contains("→ Davit lost to Ruben.")
  expect screen_after(inked + "hh\r".repeat(5)).contains("restored, with 6 hints.")
}

test "a hint counts from its first press" {
  expect screen_after("h{escape_key}" + all_but_one + "l").contains("restored, with 1 hint.")
  expect screen_after(all_but_one + "l").contains("restored, with no hints.")
}

// What the open hint's words conclude, whatever their order and whichever side tells each game.
fn conclusion_read(current: Round) -> Set<(Game, Outcomes)> {
  :open(open) = current.hint_panel else panic("a hint is open")
  told = english.results(current.children, open.words.conclusion.trim_suffix("."))
  Set.of(told.flat_map(((game, left)) => [(game, left), (game.reversed(), left.opposite())]))
}

test "whatever is typed, the count is of the different conclusions that hints have had" {
  number = each(1..=6)
  var desk = Desk.at_puzzle(each(Grade.all), number)
  var rng = random.new(number), conclusions = List<Set<(Game, Outcomes)>>()
  var choices: List<Str> = [
    "h",
    "h",
    "\r",
    "\r",
    escape_key,
    "u",
    "w",
    "d",
    "l",
    "p",
    "x",
    right_key,
  ]
  if each(false, true) { choices.extend(["t", "t", "t", down_key]) }
  var typed = 0
  while desk.current().verdict() is not :solved(_) {
    key = if typed < 120 { choices[rng.below(choices.size)] } else { ["h", "h", "\r"][typed % 3] }
    _ = desk.press(key)
    typed += 1
    if desk.current().hint_panel is :open(_) {
      conclusions.push_unique(conclusion_read(desk.current()))
    }
  }

  expect panel_text(desk.press("")).contains("with {conclusions.size} hint")
}

test "one undo takes back a whole hint" { expect screen_after("hh\ru") == screen_after("") }

test "the hints solve a puzzle, and every word of each can be read on a small screen" {
  var desk = Desk.at_puzzle(each(Grade.all), each(1..=6))
  while desk.current().verdict() is :unfinished {
    var seen = ""
    for _ in 0..6 { seen.add(desk.press("h")) }
    :open(open) = desk.current().hint_panel else panic("an unfinished sheet has a hint")
    for word in (open.words.paragraphs + [open.words.conclusion]).join(" ").words() {
      expect seen.contains(word)
    }

    _ = desk.press("\r")
  }

  expect desk.press("h").contains("Well done!")
}

// This makes all five smudged games w·l, and leaves the cursor on Davit against Mariam.
const first_hint = "hh\r"

test "t gives a hint about the cursor's game, which is explained and written in like any other" {
  asked = first_hint + each("t", "T")
  expect panel_after(asked).contains("Look at remark 4.")
  expect panel_after(asked).contains("What can you tell about Davit against Mariam?")
  expect screen_after(asked).contains("Davit  │ × [w·l]w·l│w·l│")
  expect panel_after(asked + "t").contains("→ Mariam beat Davit.")
  expect screen_after(asked + "h") == screen_after(asked + "t")
  expect screen_after(asked + "t\r").contains("Davit  │ × [ 0 ]w·l│w·l│")
  expect screen_after(asked + "t{escape_key}") == screen_after(first_hint)
}

const no_hint = "No hint for this game. Press h for another."

test "t has no hint for a game that's done, or that no step reaches yet" {
  before = each("{first_hint}tt\r", first_hint + right_key)
  expect panel_after(before + "t").contains(no_hint)
}

test "t closes a hint about other games, even if it has none to give" {
  asked = "h{down_key}t"
  expect panel_after(asked).contains(no_hint)
  expect screen_after(asked + "\r\r") == screen_after(down_key + "t")
}

test "t works on a sheet that's full but wrong" {
  wrong_sheet = all_but_one + "w"
  expect panel_after(wrong_sheet).contains("t  hint for this game")
  expect panel_after("{wrong_sheet}{right_key}t").contains(no_hint)
  expect panel_after(wrong_sheet + "tt\r").contains("restored, with 1 hint.")
}

test "t passes over an easier hint for another game, and does nothing on a solved sheet" {
  before = "{first_hint}tt\r{down_key}{down_key}"
  expect screen_after(before + "h").contains("Hint: reading a remark")
  expect screen_after(before + "t").contains("Hint: counting")
  expect panel_after(before + "t").contains("Look at Mariam's total.")
  expect panel_after(before + "t").contains("about Ruben against Mariam?")
  expect panel_after(before + "th").contains("→ Mariam lost to Ruben.")
  solved = before + "th\r" + "hh\r".repeat(3)
  expect panel_after(solved).contains("The sheet is restored, with 6 hints.")
  expect screen_after(solved + "t") == screen_after(solved)
}

test "t corrects a result in pen, and undo brings it back" {
  explained = "{first_hint}wtt"
  expect panel_after(explained).contains("→ Mariam beat Davit.")
  expect panel_after(explained).contains("You wrote something else")
  expect screen_after(explained + "\r").contains("Davit  │ × [ 0 ]")
  expect screen_after(explained + "\ru").contains("Davit  │ × [ 1 ]")
}

test "undoing a hint takes the cursor back to the square that it asked about" {
  before = each(down_key.repeat(2), right_key.repeat(2), first_hint)
  expect screen_after("{before}tt\r{right_key}u") == screen_after(before)
}

test "t inks the lone pencil mark under the cursor, and no other" {
  marked = "{first_hint}pw{right_key}{right_key}w"
  expect screen_after(marked).contains("Davit  │ × │··l│w·l[··l]")
  expect panel_after(marked + "t").contains("Look at your pencil marks.")
  expect screen_after(marked + "tt\r").contains("Davit  │ × │··l│w·l[ 0 ]")
}

test "an explanation recalls a lone pencil mark that it counts, but not a result in pen" {
  written = each("pw", "l")
  words = panel_after("{first_hint}{written}{right_key}{right_key}{down_key}tt")
  expect words.contains("→ Mariam lost to Ruben.")
  expect words.contains("You know that Mariam beat Davit.") == (written == "pw")
}

test "a hint that uses part of an underlined entry names that part's clues" {
  expect panel_after("dh").contains("Look at remark 2 and remark 4.")
  words = panel_after("dhh")
  expect words.contains("From remark 4, you can work out that Davit didn't beat Mariam.")
  expect not words.contains("You know that")
  expect screen_after("dhh\r").contains("Davit  │ × [ 0 ]w·l│w·l│")
}

test "so does a hint from t" {
  words = panel_after("{right_key}{right_key}{each("w", "pw")}tt")
  expect words.contains("From remark 2, you can work out that Ruben didn't draw with Davit.")
  expect words.contains("→ Ruben beat Davit.")
}

test "a hint still names the game that was asked about after the cursor has moved" {
  expect panel_after("t" + right_key) == panel_after("t")
}

test "t explains an open hint from any game that it tells of" {
  expect panel_after(each("h", "t") + each(right_key, left_key) + "t") == panel_after("hh")
}

test "t turns a hint's pages as h does" {
  var desk = Desk.at_puzzle(:queen, 1)
  var twin = Desk.at_puzzle(:queen, 1), has_turned = false
  while desk.current().verdict() is :unfinished {
    for keys in [("h", "h"), ("t", "h"), ("t", "h"), ("t", "h"), ("\r", "\r")] {
      drawn = desk.press(keys.0)
      expect drawn == twin.press(keys.1)
      if drawn.contains("more (2/") { has_turned = true }
    }
  }

  expect has_turned
}

test "a hint that t opens is about the cursor's game, and writing it in changes that square" {
  number = each(1..=4)
  var desk = Desk.at_puzzle(each(Grade.all), number)
  var rng = random.new(number)
  if number > 1 { scribble_marks(edit desk.current(), edit rng) }
  while desk.current().verdict() is not :solved(_) {
    _ = desk.press([down_key, right_key][rng.below(2)])
    (asked, before) = (desk.current().cursor, desk.current().paper.at(desk.current().cursor))
    said = panel_text(desk.press("t"))
    expect desk.current().cursor == asked
    if desk.current().hint_panel is not :open(_) { continue }
    expect conclusion_read(desk.current()).any(((game, _)) => game == asked)
    children = desk.current().children
    (player, opponent) = (children[asked.player], children[asked.opponent])
    _ = desk.press("t\r")
    after = desk.current().paper.at(asked)
    if said.contains("Look at your pencil marks.") {
      expect before is :pencil(_) and after is :ink(_) and after.possible() == before.possible()
    } else {
      expect said.contains("What can you tell about {player.title} against {opponent.title}?")
      expect not after.possible().has_all(before.possible())
    }
  }
}

test "a solved sheet says who gets the prize" {
  (number, hints, winners) = each((1, 6, "Narek and Ruben"), (2, 5, "Sona"))
  var desk = Desk.at_puzzle(:pawn, number, usual_size)
  words = panel_text(desk.press("hh\r".repeat(hints)))
  expect words.contains("Apres! Well done!")
    and words.contains("Now the prize can go to {winners}.")
}

test "Space changes between pen and pencil, and left and up jump over the diagonal" {
  screen = screen_after(" w ")
  expect screen.contains("Davit  │ × [w··]") and screen.contains("╭ Pen ─")
  expect panel_after(" w {left_key}").contains("How did Davit do against Ruben?")
  expect panel_after(" w {left_key}{up_key}").contains("How did Narek do against Ruben?")
}

test "h goes round the pages of a long explanation" {
  var desk = Desk.at_puzzle(:rook, 11, usual_size)
  expect desk.press("hh\r".repeat(5) + "hh").contains("│ h more (1/2)")
  expect desk.press("h").contains("│ h more (2/2)")
  expect desk.press("h").contains("│ h more (1/2)")
}
