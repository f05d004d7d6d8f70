// Reads the parts of a puzzle's screen. It checks crosstable, so it takes no positions from there.
import extra/tui
import ./tournament { Game, Player, PlayerCount }

const square_width = 3

fn row_of(player: Player) -> Int { 3 + 2 * player }

fn column_of(opponent: Int) -> Int { 9 + 4 * opponent }

// The whole line of the screen that has this player's row of the table.
pub fn table_row(drawn: Str, player: Player) -> Text { drawn.lines()[row_of(player)] }

fn text_at(drawn: Str, player: Player, column: Int) -> Text {
  chars = table_row(drawn, player).char_list()
  chars[column..column + square_width].map(char => "{char}").join("")
}

// Such as " 1 ", "w·l" or "░░░".
pub fn square(drawn: Str, game: Game) -> Text {
  text_at(drawn, game.player, column_of(game.opponent))
}

pub fn total(drawn: Str, player: Player, size: PlayerCount) -> Text {
  text_at(drawn, player, column_of(size) + 1).trim()
}

pub fn is_underlined(frame: tui.Frame, game: Game) -> Bool {
  runs = frame.runs()[row_of(game.player)]
  underlines = runs.flat_map(run => run.text.char_list().map(_ => run.style.underline))
  underlines[column_of(game.opponent) + square_width / 2]
}

// What the panel beside the table says, on one line.
pub fn panel_text(drawn: Str) -> Text {
  rows = drawn.lines().filter_map(line => line.trim_end().strip_suffix("│"))
  rows.map(row => "{(row.split_text("│").last() else "").trim()}").join(" ")
}
