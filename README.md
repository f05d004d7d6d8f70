# The Smudged Tournament Sheet

A deduction game for the terminal. The program invents an all-play-all chess tournament and smudges most of its results. You restore them from a few totals and what the children said, and you never have to guess.

            Dav Mar Nar Rub Total
           ┌───┬───┬───┬───┐
    Davit  │ × [░░░]░░░│░░░│ 1
           ├───┼───┼───┼───┤
    Mariam │░░░│ × │ 0 │░░░│ 1
           ├───┼───┼───┼───┤
    Narek  │░░░│ 1 │ × │░░░│ ░░░
           ├───┼───┼───┼───┤
    Ruben  │░░░│░░░│░░░│ × │ ░░░
           └───┴───┴───┴───┘
    1. Narek:   I won exactly 2 games.
    2. Someone: There were no draws in the whole tournament.
    3. Ruben:   I didn't lose to Davit.
    4. Mariam:  I didn't lose to Davit.

## Running it

    stet build                        # writes tmp/main
    tmp/main                          # choose from the menu
    tmp/main --grade pawn --number 1  # the puzzle above

A grade and a number always give the same puzzle, so a teacher can read them out to the class. The terminal needs UTF-8, and at least 80 columns and 23 rows.

| Key | What it does |
|-|-|
| arrows | Move |
| `w` `d` `l`, or `1` `=` `0` | The row's player won, drew or lost. `5` is a draw too |
| `p` or Space | Change between pen and pencil. In pencil, the same keys mark what's still possible |
| `x`, Backspace or Delete | Rub out |
| `u` | Undo |
| `h` | Say where to look. Press it again for the explanation, and then Enter to write it in |
| `n` `?` `q` | New puzzle, the rules, quit |

## Grades

A puzzle needs its grade's reasoning, and may need any from the rows above.

| Grade | Players | Reasoning | For example |
|-|-|-|-|
| Pawn | 4 | Reading and counting | Ani's total is 2 and her row shows 1½, so her last game was a draw. |
| Knight | 5 | Half points | Her total ends in ½, and only one of her games can be a draw. |
| Bishop | 5 | Comparing scores | She has at least 2½ and Hayk finished level with her, so he has too. |
| Rook | 5 | Who came first or last | The winner never drew, and everyone but Sona has a draw. |
| Queen | 6 | Adding scores together | Two children have 9 points, and just 1 is from their own game, so they beat everyone else. |

## What's proved

- On the pupil's sheet, the opponent's square always holds the opposite entry, in pen or pencil. Writing changes no other game, and can't change a legible result.
- Every puzzle has exactly one answer that fits its legible results and its clues.
- No deduction step rules out a result that could be true, so the results that a hint finds are true, whatever mistakes are on the sheet.
- A hint is one step from the clues and from entries that are both on the sheet and true, or else asks to ink such an entry. It doesn't stay open once one of those is rubbed out. The running program doesn't keep the answer, so a hint can't look at it.

**Checked as each puzzle is made:** its clues are true of the invented tournament, the steps finish it, and the hardest step that they took is of its grade.

**Only tested:**

- Following the hints finishes a puzzle from any sheet, and a hint doesn't build on a lucky guess.
- Easier kinds of step alone can't finish a puzzle.
- The search for a puzzle ends. The slowest of about 7,500 took 0.4 seconds.
- The English of the remarks and the explanations, the verdict on a full sheet, undo, the keys and the screen.
