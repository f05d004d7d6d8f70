# Reviews

The bugs in both reviews have since been fixed, and the owner has settled their questions. NOTES.md and README.md say what holds now.

## 2027-01-08, at dbf2ceb

### What was tried
- 200 puzzles on the built program at 80 by 23, with random keys and `t`, a kill and a return. A separate solver read each puzzle from the screen, and found one answer. All 2,053 hints from `t` agreed with it, and changed the square that was asked about.
- The doubting reader, on the hint that `t` gives for every game, at every stage of puzzles 1 to 800 of each grade, from clean and scribbled sheets. It had no objection, and nothing panicked.
- Class folders that are linked, nested, oddly named, moved, removed or replaced. Files that are cut short, linked, another pupil's, or put back during play. A sheet of 4,000 moves.
- Signals and `q` with unsaved work, small windows, typing ahead, pasting, clicks and the keypad.
- Not tried: a network disk, or pupils with separate accounts on the computer.

### Bug
**1. Work that's put in the folder while its pupil's game is open is destroyed, with no notice.** Here, Ani played in the wrong folder, and the teacher moves her work to the right one.

1. Run `tmp/main --class wrong --pupil Ani --grade pawn --number 1`. Press `h`, `h`, Enter six times, and `q`.
2. Run `tmp/main --class 5b --pupil Ani`, and leave it at the menu.
3. Run `mv wrong/ani.pawn.1.work 5b/`. The report on 5b is "Ani: Pawn 1, solved, 6 hints".
4. In Ani's window, press `1`, Enter and `w`.

The right answer: her solved sheet opens, or at least its file is kept. README.md says that opening a puzzle brings back its sheet, and that a solved puzzle stays solved. It warns only against editing a file or removing a lock. Even nonsense that's put there during play is kept, as `.damaged-1`.

What it did: Pawn 1 opened blank, with no notice, and `w` wrote over the file. The report is "Ani: Pawn 1, 4 games to go, no hints", and no copy of the solving is left.

### For the owner to decide
1. **`t` can refuse a pupil who has reasoned rightly, but uses no pencil.** In Pawn 6, press `w`, right, `w`, down, `w`, down, `t`. All three results are right, and follow from the clues. Vahe's row shows 0, 0 and one smudge, and his total is 1, but the panel says "No hint for this game." That's because "Sona beat Vahe" rests on remark 2, which wasn't pencilled in. Should a hint accept a result whose earlier steps were done in the head? It would then accept more lucky guesses too.
2. **Replacing the folder during a lesson lets a name be open twice.** With Ani's game open, replace the folder by a copy of itself. A second window now accepts her name. She solves Pawn 1 there, and one key in the first window erases that solving. README.md says not to remove a `.lock` file, but also to "keep the game open and mend" a folder that's out of reach. Should the game notice that it has lost the name?
3. **A folder that's renamed during a lesson is made again by the next pupil to start.** Ani solves Pawn 1, the folder is renamed, and her next change, in Pawn 2, isn't saved. Hayk starts his game. Her next change clears the notice, but the new folder has only her Pawn 2. Should "saves everything" include work that's no longer in the folder?
4. **A good file can end up named as damaged.** Cut Ani's solved file short, start her game, and then put the whole file back. The report says "solved" again. Her next `w` moves the file to `.damaged-1`, and the report says "4 games to go", and exits with 0. Should the game read it again first?
5. **Ctrl-Z, which a child may try for undo, suspends the game and keeps the name.** Starting again gives "Ani is already playing.", and there's no other window to quit. `fg` brings it back, but nothing says so. Should Ctrl-Z be ignored?
6. **A count of hints is easy to forge,** as README.md warns. The file is plain JSON and its CRC-32. Changing `"hints":6` to 0, with a new checksum, gives "solved, no hints". That matters only if the report is used for marks.

## 2027-01-08, second review, at f71d0ee

The code is as it was for the review above, so its bug and its questions still stand.

### What was tried
All of it was on the built program.
- A pupil who keeps every result in pencil and asks only with `t`, on 100 puzzles. What each explanation says a row shows was held against the screen. That found the bug below.
- The program from before the ticket beside this one, with the same random keys and `h`. All 2,500 screens were the same, on 100 puzzles. Work that the old one saved came back in the new one, and their reports agreed.
- Every puzzle that the menu can pick, 1 to 9999 of each grade, through the report. All were invented, with no panic. Also the largest number, and one pupil with 9,999 sheets.
- 691 explanations, paged at 80 by 23 and then resized while open, to as much as 400 by 120 and as little as 1 by 1. No word was lost. Nor was any cut from the panel of 109 full but wrong sheets.
- A real failure to write, by a limit on file size, and closing the terminal with work unsaved. Pipes, folders and names that aren't UTF-8 in the class folder. Odd options, other terminal types, and the program piped into itself.
- Still not tried: a network disk, or pupils with separate accounts.

### Bug
**1. An explanation from `t` relies on pencil marks without recalling them.** It happens when a game is down to one mark. The conclusion is true, and no work is lost.

1. Run `tmp/main --grade pawn --number 1`, and press `h`, `h`, Enter.
2. Press `p` and `w`. Mariam's row is now `w··`, 0 and `w·l`.
3. Press right, right, down, `t` and `t`.

The right answer: the explanation recalls the mark, as in "You know that Mariam beat Davit." NOTES.md says "An explanation recalls each pencil mark that it relies on". README.md says that every sentence has to follow from the results in pen, the marks that are recalled and the clues that are cited.

What it did: "Mariam's total is 1. Mariam's row shows 1 point, so her game with Ruben can't add any." The only figure in her row is 0, and nothing mentions the mark. For the pupil who keeps to pencil, 264 of 742 explanations gave a row a count that its results in pen don't make, in 91 of the 100 puzzles. The tests' doubting reader doesn't object.

### For the owner to decide
1. **After a wrong guess, a hint can say "You know that …" of something that the pupil never worked out.** In Pawn 1, press `d`, `h`, `h`. The panel says "Don't count your underlined entries", and then "You know that Davit didn't beat Mariam." Only the underlined ½ shows that, and the same hint calls the ½ wrong. The real reason is remark 4, which isn't cited. NOTES.md allows this, but a child can't follow it, and it's common: one entry in the first square of Pawn 1 to 80 led to it within three hints in 72 of 240 tries. Should the hint give that earlier step first?
2. **`t` can confirm a guess without counting a hint.** In Pawn 1, press `h`, `h`, Enter, `l` and `t`. It says "No hint for this game", and the count stays at 1. With `w` in place of `l`, it opens a hint. So where a step reaches a game, no hint means that the guess was right. The ticket asks for this, and it matters only if the count is used for marks.
3. **A class folder that the game makes can be written only by its maker.** With the usual umask of 022, the folder gets mode 755, and its files and locks 644. README.md says to choose a folder that every pupil can write to, and that it's made if it's missing. I saw only the modes, and didn't try a second account. Do pupils have their own accounts? If so, README.md should say how to set the folder up.
