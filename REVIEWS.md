# Reviews

## 2027-01-08, at dbf2ceb

### What was tried
- 200 puzzles on the built program at 80 by 23, with random keys and `t`, a kill and a return. A separate solver read each puzzle from the screen, and found one answer. All 2,053 hints from `t` agreed with it, and changed the square that was asked about.
- The doubting reader, on the hint that `t` gives for every game, at every stage of puzzles 1 to 800 of each grade, from clean and scribbled sheets. It had no objection, and nothing panicked.
- Class folders that are linked, nested, oddly named, moved, removed or replaced. Files that are cut short, linked, another pupil's, or put back during play. A sheet of 4,000 moves.
- Signals and `q` with unsaved work, small windows, typing ahead, pasting, clicks and the keypad.
- Not tried: a network disk, or pupils with separate accounts on the computer.

### Bug
**1. Work that's put in the folder while its pupil's game is open is destroyed, with no notice.** Here, Ani played in the wrong folder, and the teacher moves her work to the right one.

1. Run `tmp/main --class wrong --pupil Ani --grade pawn --number 1`. Press `h`, `h`, Enter six times, and `q`.
2. Run `tmp/main --class 5b --pupil Ani`, and leave it at the menu.
3. Run `mv wrong/ani.pawn.1.work 5b/`. The report on 5b is "Ani: Pawn 1, solved, 6 hints".
4. In Ani's window, press `1`, Enter and `w`.

The right answer: her solved sheet opens, or at least its file is kept. README.md says that opening a puzzle brings back its sheet, and that a solved puzzle stays solved. It warns only against editing a file or removing a lock. Even nonsense that's put there during play is kept, as `.damaged-1`.

What it did: Pawn 1 opened blank, with no notice, and `w` wrote over the file. The report is "Ani: Pawn 1, 4 games to go, no hints", and no copy of the solving is left.

### For the owner to decide
1. **`t` can refuse a pupil who has reasoned rightly, but uses no pencil.** In Pawn 6, press `w`, right, `w`, down, `w`, down, `t`. All three results are right, and follow from the clues. Vahe's row shows 0, 0 and one smudge, and his total is 1, but the panel says "No hint for this game." That's because "Sona beat Vahe" rests on remark 2, which wasn't pencilled in. Should a hint accept a result whose earlier steps were done in the head? It would then accept more lucky guesses too.
2. **Replacing the folder during a lesson lets a name be open twice.** With Ani's game open, replace the folder by a copy of itself. A second window now accepts her name. She solves Pawn 1 there, and one key in the first window erases that solving. README.md says not to remove a `.lock` file, but also to "keep the game open and mend" a folder that's out of reach. Should the game notice that it has lost the name?
3. **A folder that's renamed during a lesson is made again by the next pupil to start.** Ani solves Pawn 1, the folder is renamed, and her next change, in Pawn 2, isn't saved. Hayk starts his game. Her next change clears the notice, but the new folder has only her Pawn 2. Should "saves everything" include work that's no longer in the folder?
4. **A good file can end up named as damaged.** Cut Ani's solved file short, start her game, and then put the whole file back. The report says "solved" again. Her next `w` moves the file to `.damaged-1`, and the report says "4 games to go", and exits with 0. Should the game read it again first?
5. **Ctrl-Z, which a child may try for undo, suspends the game and keeps the name.** Starting again gives "Ani is already playing.", and there's no other window to quit. `fg` brings it back, but nothing says so. Should Ctrl-Z be ignored?
6. **A count of hints is easy to forge,** as README.md warns. The file is plain JSON and its CRC-32. Changing `"hints":6` to 0, with a new checksum, gives "solved, no hints". That matters only if the report is used for marks.
