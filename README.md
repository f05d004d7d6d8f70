# The Smudged Tournament Sheet

A deduction game for the terminal. The program invents an all-play-all chess tournament and smudges most of its results. You restore them from a few totals and what the children said, and you never have to guess.

            Dav Mar Nar Rub Total
           ┌───┬───┬───┬───┐
    Davit  │ × [░░░]░░░│░░░│ 1
           ├───┼───┼───┼───┤
    Mariam │░░░│ × │ 0 │░░░│ 1
           ├───┼───┼───┼───┤
    Narek  │░░░│ 1 │ × │░░░│ ░░░
           ├───┼───┼───┼───┤
    Ruben  │░░░│░░░│░░░│ × │ ░░░
           └───┴───┴───┴───┘
    1. Narek:   I won exactly 2 games.
    2. Someone: There were no draws in the whole tournament.
    3. Ruben:   I didn't lose to Davit.
    4. Mariam:  I didn't lose to Davit.

## Running it

    stet build                        # writes tmp/main
    tmp/main                          # choose from the menu
    tmp/main --grade pawn --number 1  # the puzzle above

A grade and a number always give the same puzzle, so a teacher can read them out to the class. The terminal needs UTF-8, and at least 80 columns and 23 rows.

The letter keys need the keyboard set to English. Layouts differ, so the program doesn't guess which key an Armenian or Russian letter was on. The letter does nothing, and the bottom line reads "Switch the keyboard to English." until the next key that the screen listens for.

| Key | What it does |
|-|-|
| arrows | Move |
| `w` `d` `l`, or `1` `=` `0` | The row's player won, drew or lost. `5` is a draw too |
| `p` or Space | Change between pen and pencil. In pencil, the same keys mark what's still possible |
| `x`, Backspace or Delete | Rub out |
| `u` | Undo |
| `h` | Say where to look. Press it again for the explanation, and then Enter to write it in |
| `n` `?` `q` | New puzzle, the rules, quit |

## Grades

A puzzle needs its grade's reasoning, and may need any from the rows above.

| Grade | Players | Reasoning | For example |
|-|-|-|-|
| Pawn | 4 | Reading and counting | Ani's total is 2 and her row shows 1½, so her last game was a draw. |
| Knight | 5 | Half points | Her total ends in ½, and only one of her games can be a draw. |
| Bishop | 5 | Comparing scores | She has at least 2½ and Hayk finished level with her, so he has too. |
| Rook | 5 | Who came first or last | The winner never drew, and everyone but Sona has a draw. |
| Queen | 6 | Adding scores together | Two children have 9 points, and just 1 is from their own game, so they beat everyone else. |

## What's proved

**The sheet**

- The opponent's square always holds the opposite entry, in pen or pencil. Writing changes no other game, and can't change a legible result.
- A sheet is called solved if it shows the answer in pen, and only then. Any other full sheet is told just the clues that it breaks.

**The puzzles**

- Every puzzle has exactly one answer that fits its legible results and its clues.
- No deduction step rules out a result that could be true.
- In whatever order you work, steps of the puzzle's grade or easier never run out before the end. Easier steps alone can't finish it. A step carries a score through two comparisons at most, so a longer chain may be a short cut.

**The hints,** whatever is on the sheet

- There's a hint until the sheet shows the answer in pen, and the search for it ends.
- The results that a hint finds are true. Each rules out something that the sheet still allows, or inks a lone pencil mark.
- Writing in one hint after another finishes the puzzle.
- A hint is one step, of the easiest kind available, from the clues and from what it takes as known. Or else it asks to ink a result that it takes as known.
- All that it takes as known is true and is implied by the sheet, and steps reach it from the clues without passing through anything else. It can't tell whether you worked that out or guessed. Even a wrong entry may count in part: "won" may be taken as "didn't draw".
- Whenever writing one in would bring back a result that was ruled out in pencil, the program finds that a warning is due. Showing the warning is only tested.
- A hint doesn't stay open once an entry that it rests on is rubbed out. The running program doesn't keep the answer, so a hint can't look at it.

**Where the proofs stop.** They're about results and clues, and not about the words or the screen that show them. They take the word of src/clue.stet and src/tournament.stet for what a clue means and how points add up, and that of src/reasoning.stet for what counts as one step of each kind. They cover the calls that return, so they don't rule out a panic.

**Checked as each puzzle is made:** its clues are true of the invented tournament, one run of the steps finishes it, and the hardest step in that run is of its grade. What's proved of puzzles and hints starts from these checks.

**Only tested:**

- The explanations. A doubting reader (src/reader.tests) parses the English of the hints for 30 invented puzzles of each grade, from clean and scribbled sheets. Every sentence and the conclusion have to follow from the results in pen, the pencil marks that are recalled and the clues that are cited. For 4 puzzles of each grade, it takes those results from the screen.
- A hint's first page warns before it brings back a result that was ruled out in pencil. That's tried on 8 puzzles of each grade, from sheets of random marks.
- A grade and a number give the same puzzle as before. That's pinned for 33 numbers of each grade.
- What each kind of clue means, and the English of its remark, on examples.
- A puzzle has two to six remarks, and needs every one.
- The search for a puzzle ends. The slowest of about 7,500 took 0.4 seconds.
- No key but Ctrl-C loses work on an unsolved puzzle without asking first.
- An Armenian or Russian letter brings up the notice, and does nothing else. Every letter is tried, on screens that are reached by random keys.
- The count of hints at the end is the number of different conclusions that were given, after random keys on 6 puzzles of each grade.
- Undo, against a plain model. The keys, and that the screen shows the sheet, the totals and the remarks as they are.
