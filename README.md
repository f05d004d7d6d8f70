# The Smudged Tournament Sheet

A deduction game for the terminal. The program invents an all-play-all chess tournament and smudges most of its results. You restore them from a few totals and what the children said, and you never have to guess.

            Dav Mar Nar Rub Total
           ┌───┬───┬───┬───┐
    Davit  │ × [░░░]░░░│░░░│ 1
           ├───┼───┼───┼───┤
    Mariam │░░░│ × │ 0 │░░░│ 1
           ├───┼───┼───┼───┤
    Narek  │░░░│ 1 │ × │░░░│ ░░░
           ├───┼───┼───┼───┤
    Ruben  │░░░│░░░│░░░│ × │ ░░░
           └───┴───┴───┴───┘
    1. Narek:   I won exactly 2 games.
    2. Someone: There were no draws in the whole tournament.
    3. Ruben:   I didn't lose to Davit.
    4. Mariam:  I didn't lose to Davit.

## Running it

    stet build                        # writes tmp/main
    tmp/main                          # choose from the menu
    tmp/main --grade pawn --number 1  # the puzzle above

A grade and a number always give the same puzzle, so a teacher can read them out to the class. The terminal needs UTF-8, and at least 80 columns and 23 rows.

The letter keys need the keyboard set to English. Layouts differ, so the program doesn't guess which key an Armenian or Russian letter was on. The letter does nothing, and the bottom line reads "Switch the keyboard to English." until the next key that the screen listens for.

| Key | What it does |
|-|-|
| arrows | Move |
| `w` `d` `l`, or `1` `=` `0` | The row's player won, drew or lost. `5` is a draw too |
| `p` or Space | Change between pen and pencil. In pencil, the same keys mark what's still possible |
| `x`, Backspace or Delete | Rub out |
| `u` | Undo |
| `h` | Say where to look. Press it again for the explanation, and then Enter to write it in |
| `t` | The same for this game, the one under the cursor. There may be no hint for it until you've worked out another |
| `n` `?` `q` | New puzzle, the rules, quit |

Ctrl-C leaves at once, and Ctrl-Z does nothing.

## Running a lesson

Choose a folder that every pupil can write to, and start each pupil's game with it. It's made if it's missing. Without `--class`, nothing is kept.

    tmp/main --class 5b                           # asks "What's your name?"
    tmp/main --class 5b --grade rook --number 11  # asks, and then opens that puzzle
    tmp/main --class 5b --pupil Ani               # doesn't ask

A name begins with an English letter, and has at most 20 English letters, digits, hyphens and spaces. Capitals and extra spaces don't matter, so give two Anis different names, such as "Ani K" and "Ani M". A name can be open in one window at a time. There are no passwords.

Every change is saved before it's shown, so pupils can just quit when the bell rings. Opening the puzzle again brings back the sheet, its undo and its count of hints. On the menu, `c` carries on with the last puzzle that was worked on and never solved.

To see how everyone is doing, during the lesson or after it:

    $ tmp/main --class 5b --report
    Ani: Pawn 1, solved, 6 hints
    Ani: Rook 11, 8 games to go, 1 hint
    Hayk: Pawn 1, full but wrong, no hints

`--pupil`, `--grade` and `--number` each narrow it. A solved puzzle stays solved, with the hints that it first took. The report invents each puzzle again to check the work on it. For 3,000 sheets on four cores, that took half a second when the class shared 100 puzzles, and 18 seconds when nearly all were different.

| If you see | Then |
|-|-|
| Your work isn't being saved. | The disk is full, or the folder is out of reach. Keep the game open and mend that. The pupil's next change saves everything. Until then `q` asks first, and tries one last save |
| Some of your saved work couldn't be read. | That puzzle starts afresh. The report names the file and exits with 1, until you move it or the pupil works on the puzzle. In that case it's kept, with `.damaged-1` added to its name |
| Ani is already playing. | Quit her other window. A name is freed however its game ends |

The folder has a file such as `ani.rook.11.work` for each pupil and puzzle. Editing one damages it. Each name also has an empty `.lock` file, which mustn't be removed during a lesson.

You can put a pupil's file in the folder during a lesson, and she gets it when she next opens that puzzle. If she's playing it, or has unsaved work on it, her own sheet stays. Her next save then keeps your file whole, with `.replaced-1` or the next free number added to its name. Its hints still count, each once, and its solving stands if she has none.

**Limits**

- Don't rename or replace the folder during a lesson. Saved work goes with it, and a name can then be open twice.
- The count of hints isn't fit for marks, since it can be forged, and `t` can confirm a guess.
- The folder is meant for pupils who share one account. Separate accounts are untried.
- Copying a file over a pupil's saved work loses her own sheet, if she quits or opens the puzzle again before her next change.
- A file that arrives in the instant between a save's last look and its rename is lost. So copy a file in, and don't move it, if its pupil is writing on that puzzle.

## Grades

A puzzle needs its grade's reasoning, and may need any from the rows above.

| Grade | Players | Reasoning | For example |
|-|-|-|-|
| Pawn | 4 | Reading and counting | Ani's total is 2 and her row shows 1½, so her last game was a draw. |
| Knight | 5 | Half points | Her total ends in ½, and only one of her games can be a draw. |
| Bishop | 5 | Comparing scores | She has at least 2½ and Hayk finished level with her, so he has too. |
| Rook | 5 | Who came first or last | The winner never drew, and everyone but Sona has a draw. |
| Queen | 6 | Adding scores together | Two children have 9 points, and just 1 is from their own game, so they beat everyone else. |

## What's proved

**The sheet**

- The opponent's square always holds the opposite entry, in pen or pencil. Writing changes no other game, and can't change a legible result.
- A sheet is called solved if it shows the answer in pen, and only then. Any other full sheet is told just the clues that it breaks.

**The puzzles**

- Every puzzle has exactly one answer that fits its legible results and its clues.
- No deduction step rules out a result that could be true.
- In whatever order you work, steps of the puzzle's grade or easier never run out before the end. Easier steps alone can't finish it. A step carries a score through two comparisons at most, so a longer chain may be a short cut.

**The hints,** whatever is on the sheet

- `h` has a hint until the sheet shows the answer in pen, and the search for it ends.
- The results that a hint finds are true. Each rules out something that the sheet still allows, or inks a lone pencil mark.
- Writing in one hint after another finishes the puzzle, whichever key brought each.
- A hint takes as known just the part of your sheet that steps can reach from the clues, using nothing that your sheet doesn't show. All of that is true. A right result may not count yet if it rests on something that you kept in your head. A guess that the steps reach does count, and so may part of a wrong entry: "won" may be taken as "didn't draw".
- A hint is one step from the clues and what's known, of the easiest kind available. Or else it asks you to ink a known result that's in pencil.
- A hint from `t` tells something new of the cursor's game, and the cursor stays where it is. Its step is of the easiest kind that tells of that game.
- `t` has no hint only if that game has no known result to ink, and no step from what's known says more of it. Steps harder than the puzzle's grade aren't tried. Having no hint isn't counted.
- Whenever writing a hint in would bring back a result that was ruled out in pencil, the program finds that a warning is due. Showing the warning is only tested.
- A hint doesn't stay open once an entry that it rests on is rubbed out. A hint is never given the answer.
- The clues and pencil marks that are found for part of an underlined entry are enough, with the results in pen that aren't underlined. That some are always found, and that the words name them, is only tested.

**Kept work**

- A sheet that comes back keeps all the rules above. Work that writes on a legible result, or outside the table, is refused.
- A sheet that comes back has the count of hints that was kept, and so has its first solving.
- In play, a solving goes on record only while the sheet shows the answer in pen, with the count of hints at that time. No later move changes it. One that's read from a file has to be the puzzle's answer too.
- Adding another sheet's record leaves your sheet and its undo alone. The hints are then those of both, each once, and the solving is yours, or else the other's.
- The report counts a puzzle as solved if it has such a record, and only then. Someone who knows the answer and the file's checksum could forge one.
- The report changes no file.

Saving work and finding it again are only tested. So it isn't proved that you get back the puzzle, the writing, the count and the solving that you left. A file names its puzzle only by grade and number.

**Where the proofs stop.** They're about results and clues, and not about the words or the screen that show them. They take the word of src/clue.stet and src/tournament.stet for what a clue means and how points add up, and that of src/reasoning.stet for what counts as one step of each kind. They cover the calls that return, so they don't rule out a panic.

**Checked as each puzzle is made:** its clues are true of the invented tournament, one run of the steps finishes it, and the hardest step in that run is of its grade. What's proved of puzzles and hints starts from these checks.

**Only tested:**

- The explanations. A doubting reader (src/reader.tests) parses the English of the hints for 30 invented puzzles of each grade, from clean and scribbled sheets. Every sentence and the conclusion have to follow from the results in pen, the pencil marks that are recalled and the clues that are cited, without any underlined entry. For 4 puzzles of each grade, it takes the sheet from the screen. For 6, it reads the hint that `t` gives on every game, for a pupil who guesses and uses pencil too.
- A hint's first page warns before it brings back a result that was ruled out in pencil. That's tried with both keys on 8 puzzles of each grade, from sheets of random marks.
- `h` gives the same hints as before. That's pinned for 6 puzzles of each grade, from clean and scribbled sheets.
- Within a kind, `t` chooses as `h` does, and from either player's square. That's compared with a plain list of all the hints, on 4 puzzles of each grade. On as many, its question has to name the cursor's game.
- A grade and a number give the same puzzle as before. That's pinned for 33 numbers of each grade.
- What each kind of clue means, and the English of its remark, on examples.
- A puzzle has two to six remarks, and needs every one.
- The search for a puzzle ends. The slowest of about 7,500 took 0.4 seconds.
- What the screen has shown with no notice is there on coming back. Two pupils play at once on a simulated machine, with kills, power cuts and disk faults, and each has to get their own sheet back. Thirty play the built program at once, and are killed.
- Work that's put in the folder during a lesson is opened or kept, and no save takes a solving or a hint out of the report. That's tried in 12 random lessons, and with a kill, a disk error or an arriving file at each file operation of a save, apart from the instant under Limits.
- Coming back before every one of some random moves changes nothing but the pen and the cursor, on two puzzles.
- Damaged work is refused and kept. A sample file is refused with any one bit changed, or cut short anywhere.
- Names, one window for each, the offer to carry on, and the report's lines and their order, on examples. Nothing has been tried on a network disk.
- In a class, `q` asks first while any work is unsaved, on examples. Starting a puzzle never asks, after random keys on a full disk.
- Ctrl-Z does nothing, and no control key suspends the game, on each screen at three sizes.
- Without `--class`, no key but Ctrl-C loses work on an unsolved puzzle without asking first.
- An Armenian or Russian letter brings up the notice, and does nothing else. Every letter is tried, on screens that are reached by random keys.
- The count of hints at the end is the number of different conclusions that were given, after random keys on 6 puzzles of each grade.
- Undo, against a plain model. The keys, and that the screen shows the sheet, the totals and the remarks as they are.
