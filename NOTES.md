# Notes

## Open questions
- If a file is put over a pupil's saved work, and she quits or opens the puzzle again before her next change, she gets that file's sheet, and her own is gone. For now rules 12 and 16 are taken not to cover work that someone else has replaced, since opening has to bring back what the folder has. Should leaving a puzzle look at its file, as a change does?
- Rule 22 has a gap. A save looks at the file for the last time just before it renames the new one into place, and a file that arrives between the two is lost. That's under a millisecond on a local disk. Swapping the files would close it there, but network disks can't swap. Is that worth a second way of saving?

## Rules that must always hold
1. When I enter a result, my opponent always gets the opposite one. So it is with pencil marks, rubbing out and undoing.
2. Every puzzle has exactly one answer, and nothing that the sheet or a child says is false of it.
3. I never have to guess: following the hints finishes any puzzle, whatever I've written so far.
4. A hint never tells me something false.
5. A hint never relies on a result that I couldn't know yet: only on the clues, and on what is both on my sheet and already deducible.
6. A puzzle's grade is honest: it needs a step of that grade's kind, and none harder.
7. I can't change a result that was legible from the start.
8. A grade and a number give me the same puzzle as the rest of the class, and as they did last term.
9. An Armenian or Russian letter never changes my sheet, my hint or my place, and never goes unanswered.
10. A hint never brings back a result that I'd ruled out in pencil without having said so.
11. Looking at the same hint again never raises my count, whichever key brought it.
12. In a class, whatever writing the screen has shown me is there when I come back, however and whenever the program ended, unless it said that it wasn't saving.
13. Nobody's playing changes another pupil's work.
14. A sheet that comes back keeps every rule that a new one does.
15. The report says "solved" only of a puzzle that the pupil solved.
16. In a class, leaving and coming back never changes a count of hints.
17. Kept work that's damaged, or that breaks a rule of the sheet, is never shown and never destroyed.
18. A hint that `t` opens tells me something new about the game that I asked about.
19. On the same sheet, `h` opens the same hint as it always has.
20. In a class, `q` never leaves unsaved work behind without asking me.
21. No key suspends the game.
22. Saving never destroys work that was put in the folder since my game last looked, and never makes a solved puzzle unsolved in the report.
23. Everything in an explanation follows from the clues that it names, the pencil marks that it recalls and the results in pen, without counting any underlined entry.

## Other rules
- The screen is in English, and the children have Armenian names.
- A win is 1 point, a draw ½ and a loss 0. There are no tie-breaks, so "level" and "ahead" are about points alone.
- A remark about "the winner" or "the one who came last" also means that nobody shared that place.
- A remark that isn't about its speaker is made by "Someone", so that a name doesn't suggest who didn't win.
- A puzzle has two to six remarks, and its grade's steps need every one. A total or a legible result may be spare.
- A step carries a score through two comparisons at most, and adds up three children's scores at most.
- Of Queen puzzles 1 to 9999, seven need no adding of scores if a pupil chains more comparisons: 688, 1479, 4855, 5324, 6115, 9255 and 9908. They stay, since keeping the numbers matters more (rule 8).
- No step tries a result to see what follows from it, since that would be guessing.
- A hint uses the easiest kind of reasoning that's available. Within that kind, it prefers one that corrects a mistake.
- `t` chooses in the same way, among the hints that tell of the cursor's game from either side. Like `h`, it takes one step, of no harder a kind than the puzzle's grade. So it has no hint for a game that needs another to be worked out first.
- Asking to ink a lone pencil mark that's been proved is a hint about that game, and comes before any step.
- `t` leaves the cursor where it is. Its "What can you tell about …?" names the game as it was asked about, even if the cursor then moves. The explanation may tell that game from the other side.
- Undoing a hint takes the cursor to the square that the hint asked about.
- `t` explains any open hint that tells of the cursor's game. It closes any other, even if it then has no hint to give. Having none to give isn't counted, and isn't work.
- "No hint for this game" stays through a key that changes nothing, such as `w` on a legible result or `u` with nothing to undo. Esc closes it.
- A hint may use as much of an entry as the steps bear out, even if the entry was a guess or is wrong, and needn't spell out those steps.
- When an explanation uses part of an underlined entry, it names that part's clues, as in "From remark 4, you can work out that Davit didn't beat Mariam", and "Look at …" lists them too. They're the fewest that will do, by the easiest kind of step that reaches it from the entries that aren't underlined. Any pencil mark that those steps need is recalled first.
- An explanation recalls each pencil mark that it relies on, as in "You know that Ani didn't lose to Davit". That includes a lone mark, even in the hint that asks to ink it. It takes results in ink as read.
- An open hint underlines each entry that it can't take as known, right or wrong. Its explanation then begins by saying not to count those.
- A hint may only narrow a game down, and then it's written in as pencil marks. It reads a pupil's marks as "nothing else is possible".
- Writing a hint in replaces what was in those squares, even a mark that was right but couldn't be deduced yet, so that a wrong mark never looks like the hint's own.
- If that would bring back a result that pencil marks had ruled out, the explanation's first page says "Writing this in replaces some of your pencil marks." It says so once, whether the marks are right or wrong.
- A game that the hint flatly contradicts gets "You wrote something else" instead. That ends the explanation, unless it's about pencil marks and there are several pages. Then it's on the first, since Enter works on any page (rule 10).
- A hint counts once in a puzzle, from its first press. Without `--class`, starting a puzzle, even the same one, begins at none.
- Two hints are the same if they conclude the same about the same games, so "Ruben beat Davit" is "Davit lost to Ruben". One that repeats only part of another counts by itself.
- A mistake isn't pointed out until a hint contradicts it, or the sheet is full. Then the clues that it breaks are named.
- A puzzle is solved only when every result is in pen.
- "Switch the keyboard to English." also shows in a window that's too small. It stays through keys that the screen doesn't listen for, and through clicks. Other alphabets, punctuation and pasted text don't bring it up.
- Without `--class`, nothing is saved. Quitting with `q` or starting another puzzle then asks first, if a puzzle has been started and isn't solved. In a class, starting or carrying on with a puzzle never asks. Ctrl-C leaves at once, and Ctrl-Z does nothing.
- In a class, `q` asks "Quit, and lose your unsaved work?" just while any work is unsaved. That includes a solving, an opened hint, and work on a puzzle that was left.
- Spaces around a name, and repeated ones, are dropped before it's checked or shown. Enter on a name that isn't allowed says what a name may be, and the question stays. It stays too, with the reason, if the folder has stopped working since the program started.
- A pupil who has no readable work is shown as the name was just typed, in "… is already playing." too.
- Work is a change to the sheet, by undo too, or the opening of a hint, even one that has counted. A key that changes nothing, or turns a hint's page, isn't work.
- "c carry on" may offer the puzzle that's in play, and then opens it again.
- Work that couldn't be saved is remembered until the program ends, even if its puzzle is left. It's tried again at each change, and once more on quitting.
- Opening a puzzle brings back the good work that the folder has for it then, unless this window has unsaved work on it. If the file has gone, is damaged or is out of reach, it brings back what this window last had.
- If different good work arrives while a puzzle is open or unsaved, the pupil's own sheet stays. Its next save first copies the other file whole, with `.replaced-1`, or the next free number, added to its name. That file's hints still count, each once, and its solving stands if she has none. Work is different if its moves, its hints or its solving are.
- If a file arrives in the middle of a save, that save fails, and is tried again like any other.
- "Some of your saved work couldn't be read." shows on arriving and on opening the damaged puzzle, until the pupil's next work, or until the last damaged puzzle opens whole. Work whose file is whole, but that breaks a rule of the sheet, is only found on opening its puzzle, and by the report. A file that the system won't read counts as damaged.
- A damaged file stays where it is until the pupil works on that puzzle. Then `.damaged-1`, or the next free number, is added to its name, and the report stops naming it.
- The report gives a solved puzzle's hints as they were at its first solving, while the screen gives the count so far.
- A narrowed report only looks at the files that it's about, so other damage doesn't fail it. It ignores any file in the folder that isn't named as a pupil's work.
