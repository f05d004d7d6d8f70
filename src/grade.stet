// The grades. A puzzle needs its grade's kind of reasoning, and none harder.
import ./deduction { Technique }
import ./tournament { PlayerCount }

// `results` and `totals` say how many of each are still legible.
pub table Grade | title: Str | technique: Technique | size: PlayerCount | results: Size
    | totals: Size {
  pawn   | "Pawn"   | :counting    | 4 | 1 | 2
  knight | "Knight" | :half_points | 5 | 2 | 3
  bishop | "Bishop" | :comparing   | 5 | 2 | 2
  rook   | "Rook"   | :naming      | 5 | 2 | 2
  queen  | "Queen"  | :pooling     | 6 | 3 | 3
}
