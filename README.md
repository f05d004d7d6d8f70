# The Smudged Tournament Sheet

This is a reasoning puzzle for the end of a chess class, and it's played in a terminal. The program invents a tournament in which every child played every other once, and then smudges most of the results. A pupil restores them from the clues, which are a few totals and what the children said. A teacher can give the whole class the same puzzle, keep everyone's work, and see how they're doing.

            Dav Mar Nar Rub Total
           ┌───┬───┬───┬───┐
    Davit  │ × [░░░]░░░│░░░│ 1
           ├───┼───┼───┼───┤
    Mariam │░░░│ × │ 0 │░░░│ 1
           ├───┼───┼───┼───┤
    Narek  │░░░│ 1 │ × │░░░│ ░░░
           ├───┼───┼───┼───┤
    Ruben  │░░░│░░░│░░░│ × │ ░░░
           └───┴───┴───┴───┘
    1. Narek:   I won exactly 2 games.
    2. Someone: There were no draws in the whole tournament.
    3. Ruben:   I didn't lose to Davit.
    4. Mariam:  I didn't lose to Davit.

The game makes three promises.

1. Entering a result always enters its opposite for the opponent.
2. Every puzzle can be finished by reasoning, without guessing, and so has one answer.
3. A hint never relies on a result that the pupil couldn't yet know.

All three are proved. [The last section](#whats-proved-and-whats-only-tested) says exactly what that covers.

## Playing a puzzle

You need Stet to build the program, and a terminal with UTF-8 and at least 80 columns and 23 rows to play it. Run these commands in the project's folder.

    stet build                        # This writes the program, tmp/main.
    tmp/main                          # This lets you choose a puzzle from the menu.
    tmp/main --grade pawn --number 1  # This opens the puzzle above.

Read along a row to see how that child did. A win is 1 point, a draw is ½ and a loss is 0. Write a result in pen when you're sure of it, and use the pencil to mark what's still possible. The puzzle is solved when every result is right and in pen. If the sheet is full but wrong, the game names the clues that it breaks.

| Key | What it does |
|-|-|
| arrows | They move the cursor. |
| `w` `d` `l`, or `1` `=` `0` | They say that the row's player won, drew or lost. `5` is a draw too. |
| `p` or Space | It changes between pen and pencil. In pencil, `wd·` means "won or drew". |
| `x`, Backspace or Delete | It rubs a square out. |
| `u` | It undoes the last change. |
| `h` | It gives a hint, which says where to look. Press it again for the explanation, and then Enter to write the hint in. |
| `t` | It does the same for the game under the cursor. There may be no hint for that game until you've worked out another. |
| `n`, `?` and `q` | They open the menu for a new puzzle, show the rules, and quit. |

Ctrl-C leaves at once, and Ctrl-Z does nothing.

To try the puzzle above, press `h`, and the game tells you to look at remark 2. Press `h` again to read why, and Enter to pencil in that nobody drew. Five more hints finish the puzzle.

The letter keys need the keyboard set to English. Layouts differ, so the program doesn't guess which key an Armenian or Russian letter was on. The letter does nothing, and the bottom line reads "Switch the keyboard to English." until the next key that the screen listens for.

### Grades

There are five grades of puzzle. A puzzle needs its grade's kind of reasoning, and may need any from the rows above it. A grade and a number always give the same puzzle, so a teacher can read them out to the class.

| Grade | Players | Reasoning | For example |
|-|-|-|-|
| Pawn | 4 | Reading and counting | Ani's total is 2 and her row shows 1½, so her last game was a draw. |
| Knight | 5 | Half points | Her total ends in ½, and only one of her games can be a draw. |
| Bishop | 5 | Comparing scores | She has at least 2½ and Hayk finished level with her, so he has too. |
| Rook | 5 | Who came first or last | The winner never drew, and everyone but Sona has a draw. |
| Queen | 6 | Adding scores together | Two children have 9 points, and just 1 is from their own game, so they beat everyone else. |

## Running a lesson

To keep the pupils' work, choose a folder that they can all write to, and start each pupil's game with `--class` and that folder. The game makes the folder if it's missing. Without `--class`, nothing is kept.

    tmp/main --class 5b                           # This asks "What's your name?"
    tmp/main --class 5b --grade rook --number 11  # This asks, and then opens that puzzle.
    tmp/main --class 5b --pupil Ani               # This doesn't ask.

A name begins with an English letter, and has at most 20 English letters, digits, hyphens and spaces. Capitals and extra spaces don't matter, so give two Anis different names, such as "Ani K" and "Ani M". A name can be open in one window at a time. There are no passwords.

Every change is saved before it's shown, so pupils can just quit when the bell rings. Opening the puzzle again brings back the sheet, its undo and its count of hints. On the menu, `c` carries on with the last puzzle that was worked on and never solved.

### Seeing how everyone is doing

You can print a report during the lesson or after it. To try that, play two pupils in a new folder. As Ani, take six hints, each with `h`, `h` and Enter, and then press `q`.

    tmp/main --class trial --pupil Ani --grade pawn --number 1

As Hayk, press `h` and then `q`.

    tmp/main --class trial --pupil Hayk --grade rook --number 11

Now ask for the report.

    tmp/main --class trial --report

It prints a line for each puzzle that a pupil has worked on.

    Ani: Pawn 1, solved, 6 hints
    Hayk: Rook 11, 8 games to go, 1 hint

A line can also say "full but wrong". A solved puzzle stays solved, with the hints that it first took. You can narrow the report with `--pupil`, `--grade` and `--number`.

The report invents each puzzle again to check the work on it. For 3,000 sheets on four cores, that took half a second when the class shared 100 puzzles, and 18 seconds when nearly all were different.

### When something goes wrong

| If a pupil sees | Then |
|-|-|
| Your work isn't being saved. | The disk is full, or the folder is out of reach. Keep the game open and mend that, and her next change saves everything. Until then `q` asks first, and tries one last save. |
| Some of your saved work couldn't be read. | A puzzle's file is damaged, so that puzzle starts afresh. The report names the file and exits with 1, until you move it or she works on the puzzle. If she does, the file is kept, with `.damaged-1` or the next free number added to its name. |
| Ani is already playing. | Quit her other window. A name is freed however its game ends. |

### The files in the folder

The folder has a file such as `ani.rook.11.work` for each pupil and puzzle. Editing one damages it. Each name also has an empty `.lock` file, which mustn't be removed during a lesson.

You can put a pupil's file in the folder during a lesson, and she gets it when she next opens that puzzle. If she's playing it, or has unsaved work on it, her own sheet stays. Her next save then keeps your file whole, with `.replaced-1` or the next free number added to its name. Its hints still count, each once. If it has the puzzle solved and she hasn't solved it herself, the report goes on saying so.

### Limits

- Copying a file over a pupil's saved work loses her own sheet, if she quits or opens the puzzle again before her next change.
- A save takes a last look at the old file, and then renames the new one into its place. A file that arrives in the instant between the two is lost. So copy a file in, and don't move it, if its pupil is writing on that puzzle.
- Don't rename or replace the folder during a lesson. Saved work goes with it, and a name can then be open twice.
- The count of hints isn't fit for marks, since it can be forged, and `t` can confirm a guess.
- The folder is meant for pupils who share one account. Nobody has tried separate accounts, or a network disk.

## What's proved, and what's only tested

Stet's compiler can prove that a rule holds for every puzzle and every sheet, while a test tries only some of them. These commands check the proofs and run the tests.

    stet prove --thorough
    stet test --thorough --scripts

Four words have an exact meaning below.

- A *legible* result is one that wasn't smudged.
- A *step* is one use of a kind of reasoning from the table of grades. It rules out some of the ways in which a game could have ended. A step carries a score through two comparisons at most, so a pupil who makes a longer chain may find a short cut.
- What's *known* is the part of a pupil's sheet that steps can reach from the clues and the legible results, using nothing that her sheet doesn't show. A right result may not be known yet, if it rests on something that she kept in her head. A guess that the steps reach is known, and so may part of a wrong entry be: "won" may be taken as "didn't draw". An open hint underlines each entry that says more than is known.
- A *solving* is the record that a pupil has solved a puzzle, with the count of hints that it took.

### The three promises are proved

1. **The opponent gets the opposite.** Her square always holds the opposite entry, in pen or in pencil. Writing changes no other game, and can't change a legible result.
2. **Nobody has to guess.** Every puzzle has exactly one answer that fits its legible results and its clues. No step rules out a result that could be true. In whatever order a pupil works, steps of the puzzle's grade or easier never run out before the end.
3. **A hint relies only on what the pupil could know.** Whatever is on the sheet, a hint is one step from the clues and what's known, or else it asks her to write in pen a known result that's in pencil. All that's known is true, and so is all that the hint finds. The code that chooses a hint is never given the answer. A hint doesn't stay open once an entry that it rests on is rubbed out.

The proofs about puzzles and hints start from three checks that run as each puzzle is made. Its clues have to be true of the invented tournament, one run of the steps has to finish it, and the hardest step in that run has to be of its grade.

### What else is proved

These are proved of puzzles and sheets.

- A puzzle can't be finished by steps that are easier than its grade's.
- A sheet is called solved if it shows the answer in pen, and only then. Any other full sheet is told just the clues that it breaks.

These are proved of hints, whatever is on the sheet.

- `h` has a hint until the sheet shows the answer in pen, and the search for it ends. Its step is of the easiest kind that's available.
- Each result that a hint finds rules out something that the sheet still allows, or turns a lone pencil mark into pen. Writing in one hint after another finishes the puzzle, whichever key brought each.
- A hint from `t` tells something new of the cursor's game, and the cursor stays where it is. Its step is of the easiest kind that tells of that game.
- `t` has no hint only if that game has no known result in pencil, and no step from what's known says more of it. Steps harder than the puzzle's grade aren't tried. Having no hint isn't counted.
- Whenever writing a hint in would bring back a result that was ruled out in pencil, the program finds that a warning is due. Showing the warning is only tested.
- When a hint uses part of an underlined entry, the program looks for the clues and pencil marks behind that part. Those that it finds are enough, with the results in pen that aren't underlined. That it always finds some, and that the explanation names them, is only tested.

These are proved of a class's work.

- A sheet that comes back from a file keeps all the rules above. Work that writes on a legible result, or outside the table, is refused.
- A sheet that comes back has the count of hints that was kept, and so has its solving.
- In play, a solving goes on record only while the sheet shows the answer in pen, with the count of hints at that time. No later move changes it. One that's read from a file has to be the puzzle's answer too.
- Crediting a pupil with the hints of another sheet leaves her own sheet and its undo alone. She then has the hints of both, each once, and her own solving, or else the other sheet's.
- The report counts a puzzle as solved if it has a solving, and only then. Someone who knows the answer and how the file's checksum is made could forge one.
- The report changes no file.

### Where the proofs stop

The proofs are about results and clues, and not about the words or the screen that show them. They take the word of src/clue.stet and src/tournament.stet for what a clue means and how points add up, and that of src/reasoning.stet for what counts as one step of each kind. They cover the calls that return, so they don't rule out a crash.

Saving work and finding it again are only tested. So it isn't proved that a pupil gets back the puzzle, the writing, the count and the solving that she left. A file names its puzzle only by grade and number.

### What's only tested

These are tested of puzzles.

- Each kind of clue means what its remark says in English. That's tried on examples.
- A puzzle has two to six remarks, and its grade's steps need every one.
- The search for a puzzle ends. The slowest of about 7,500 took 0.4 seconds.
- A grade and a number always give the same puzzle. That's checked against a record of 33 numbers of each grade.

These are tested of hints.

- An explanation is sound. A second program, the doubting reader in src/reader.tests, reads the English of the hints for 30 puzzles of each grade, from clean and scribbled sheets. Every sentence has to follow from the results in pen, the pencil marks that are recalled and the clues that are named, without any underlined entry. For 4 puzzles of each grade, it takes the sheet from the screen. For 6, it reads the hint that `t` gives on every game, for a pupil who guesses and uses pencil too.
- A hint's first page warns before it brings back a result that was ruled out in pencil. That's tried with both keys on 8 puzzles of each grade, from sheets of random marks.
- `h` always gives the same hint on the same sheet. That's checked against a record of 6 puzzles of each grade, from clean and scribbled sheets.
- Among steps of one kind, `t` chooses as `h` does, from either player's square. That's compared with a plain list of all the hints, on 4 puzzles of each grade. On as many, its question has to name the cursor's game.
- The count of hints at the end is the number of different conclusions that were given. That's tried with random keys on 6 puzzles of each grade.

These are tested of the screen and the keys.

- The keys do what the table above says, and the screen shows the sheet, the totals and the remarks as they are. Undo is compared with a plain pile of old sheets.
- Without `--class`, no key but Ctrl-C loses work on an unsolved puzzle without asking first.
- An Armenian or Russian letter brings up the notice, and does nothing else. Every letter is tried, on screens that are reached by random keys.
- Ctrl-Z does nothing, and no control key suspends the game. That's tried on each screen at three sizes.

These are tested of a class's work.

- What the screen has shown with no notice is there when the pupil comes back. Two pupils play at once on a simulated machine, with kills, power cuts and disk faults, and each has to get their own sheet back. Thirty play the built program at once, and are killed.
- Leaving and coming back changes nothing but the cursor and the choice of pen or pencil. That's tried before every one of some random moves, on two puzzles.
- Work that's put in the folder during a lesson is opened or kept, and no save takes a solving or a hint out of the report. That's tried in 12 random lessons, and with a kill, a disk error or an arriving file at each file operation of a save, apart from the instant under Limits.
- Damaged work is refused and kept. A sample file is refused with any one bit changed, or cut short anywhere.
- `q` asks first while any work is unsaved, which is tried on examples. Starting a puzzle never asks, which is tried with random keys on a full disk.
- The rules for names, the one window for each, the offer to carry on, and the report's lines and their order are tried on examples.

NOTES.md has the program's other rules, and AGENTS.md shows a programmer around the code.
