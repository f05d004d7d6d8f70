// A Session runs the view with no terminal.
import ./grade { Grade }

const down_key = "\x1b[B"
const right_key = "\x1b[C"

// Returns the text on the smallest screen after these keys are typed.
fn screen_after(keys: Str, level: Grade = :pawn, number: round.PuzzleNumber = 1) -> Text {
  var current = Round.new(level, number), session = ui.Session.new((80, 23))
  session.send_keys(keys, uses_alt: false)
  session.render((edit provider) => with ui.View = edit provider { show(edit current) }).text()
}

test "the screen shows the sheet and the remarks" {
  screen = screen_after("")
  expect screen.contains("Davit  │ × [░░░]░░░│░░░│ 1 ")
  expect screen.contains("Narek  │░░░│ 1 │ × │░░░│ ░░░")
  expect screen.contains("3. Ruben:   I didn't lose to Davit.")
}

test "a result appears with its opposite" {
  (keys, own, other) = each(("wW1", "1", "0"), ("dD=5", "½", "½"), ("lL0", "0", "1"))
  for key in keys.chars {
    screen = screen_after("{key}")
    expect screen.contains("Davit  │ × [ {own} ]") and screen.contains("Mariam │ {other} │ × │")
  }
}

test "so do pencil marks" {
  screen = screen_after("pwd")
  expect screen.contains("Davit  │ × [wd·]") and screen.contains("Mariam │·dl│ × │")
}

test "rubbing out and undoing clear both cells" {
  expect screen_after(each("wx", "w\x7f", "w\x1b[3~", "wu", "pwwp")) == screen_after("")
}

test "a legible result can't be typed over" {
  expect screen_after(down_key).contains("This result wasn't smudged")
  expect screen_after(down_key + each("l", "x", "pdp")) == screen_after(down_key)
}

// Fills in all but the game between Davit and Mariam, and comes back to that.
const all_but_one = "{right_key}w{right_key}l{down_key}l{down_key}w{down_key}{right_key}"

test "a full sheet is solved, or says which clues it breaks" {
  expect screen_after(all_but_one + "l").contains("The sheet is restored")
  expect screen_after(all_but_one + "l").contains("Narek  │ 0 │ 1 │ × │ 1 │ 2 ")
  expect screen_after(all_but_one + "w").contains("4, Davit's total and Mariam's total.")
}
