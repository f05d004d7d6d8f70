# Notes

## Rules that must always hold
README.md's limits say where the rules on kept work stop.

1. When I enter a result, my opponent always gets the opposite one. So it is with pencil marks, rubbing out and undoing.
2. I can't change a result that was legible from the start.
3. Every puzzle has exactly one answer, and nothing that the sheet or a child says is false of it.
4. I never have to guess: following the hints finishes any puzzle, whatever I've written so far.
5. A puzzle's grade is honest: it needs a step of that grade's kind, and none harder.
6. A grade and a number give me the same puzzle as the rest of the class, and as they did last term.
7. A hint never tells me something false, and one that `t` opens tells me something new about the game that I asked about.
8. A hint never relies on a result that I couldn't know yet: only on the clues, and on what is both on my sheet and already deducible. Everything in its explanation follows from the clues that it names, the pencil marks that it recalls and the results in pen, without counting any underlined entry.
9. A hint never brings back a result that I'd ruled out in pencil without having said so.
10. Looking at the same hint again never raises my count, whichever key brought it. In a class, leaving and coming back never changes the count either.
11. An Armenian or Russian letter never changes my sheet, my hint or my place, and never goes unanswered.
12. No key suspends the game.
13. In a class, whatever writing the screen has shown me is there when I come back, however and whenever the program ended, unless it said that it wasn't saving. `q` never leaves unsaved work behind without asking me.
14. Nobody's playing changes another pupil's work.
15. A sheet that comes back keeps every rule that a new one does. Kept work that's damaged, or that breaks a rule of the sheet, is never shown.
16. The game never destroys a damaged file, or work that was put in the folder since it last looked.
17. The report says "solved" only of a puzzle that the pupil solved, and saving never makes a solved puzzle unsolved there.

## Other rules

### Puzzles
- The screen is in English, and the children have Armenian names.
- There are no tie-breaks, so "level" and "ahead" are about points alone. A remark about "the winner" or "the one who came last" also means that nobody shared that place.
- A remark that isn't about its speaker is made by "Someone", so that a name doesn't suggest who didn't win.
- A total or a legible result may be spare, though a remark never is.
- A step adds up three children's scores at most. No step tries a result to see what follows from it, since that would be guessing.
- Of Queen puzzles 1 to 9999, seven need no adding of scores if a pupil chains more comparisons than a step does: 688, 1479, 4855, 5324, 6115, 9255 and 9908. Keeping the numbers matters more (rule 6).
- A mistake isn't pointed out until a hint contradicts it, or the sheet is full.

### Hints
- Asking to ink a lone pencil mark that's been proved comes before any step. Within the easiest kind of step, a hint prefers one that corrects a mistake. `t` chooses in the same way, among the hints that tell of the cursor's game from either side.
- `t` explains any open hint that tells of the cursor's game. It closes any other, even if it then has no hint to give.
- The question "What can you tell about …?" names the game as `t` asked about it, even if the cursor then moves. The explanation may tell that game from the other side. Undoing a hint takes the cursor to the square that it asked about.
- "No hint for this game" stays through a key that changes nothing, such as `w` on a legible result or `u` with nothing to undo. Esc closes it.
- An explanation takes results in pen as read, and recalls each pencil mark that it relies on, as in "You know that Ani didn't lose to Davit". That includes a lone mark, even in the hint that asks to ink it. Marks are read as "nothing else is possible".
- An open hint underlines each entry that it can't take as known, right or wrong, and its explanation begins by saying not to count those. If it uses the part of one that the steps bear out, it names that part's clues without spelling out the steps, as in "From remark 4, you can work out that Davit didn't beat Mariam". "Look at …" lists them too. They're the fewest that will do, by the easiest kind of step that reaches that part from the entries that aren't underlined. Any pencil mark that those steps need is recalled first.
- A hint that only narrows a game down is written in as pencil marks. Writing a hint in replaces what was in those squares, even a mark that was right but couldn't be deduced yet, so that a wrong mark never looks like the hint's own.
- If that would bring back a result that pencil marks had ruled out, right or wrong, the explanation's first page says once, "Writing this in replaces some of your pencil marks." A game that the hint flatly contradicts gets "You wrote something else" instead. That ends the explanation, unless it's about pencil marks and there are several pages. Then it's on the first, since Enter works on any page (rule 9).
- A hint counts once in a puzzle, from its first press. Two are the same if they conclude the same about the same games, so "Ruben beat Davit" is "Davit lost to Ruben". One that repeats only part of another counts by itself. The screen gives the count so far, even after a solving. Without `--class`, starting a puzzle, even the same one, begins at none.

### Keys and questions
- "Switch the keyboard to English." also shows in a window that's too small, and stays through clicks. Other alphabets, punctuation and pasted text don't bring it up.
- Without `--class`, quitting with `q` or starting another puzzle asks first if a puzzle has been started and isn't solved. In a class, the only question is "Quit, and lose your unsaved work?", which `q` asks just while any work is unsaved, even on a puzzle that was left.
- Enter on a name that isn't allowed says what a name may be, and the question stays. It stays too, with the reason, if the folder has stopped working since the program started.
- A name is shown as it was spelled when work was first kept, without extra spaces. A pupil who has no readable work is shown as the name was just typed, in "… is already playing." too.
- "c carry on" may offer the puzzle that's in play, and then opens it again.

### Kept work
- Work is a change to the sheet, by undo too, or the opening of a hint, even one that has counted. A key that changes nothing, turns a hint's page or finds no hint isn't work.
- Work that couldn't be saved is remembered until the program ends, even if its puzzle is left. A save fails if a file arrives in the middle of it, and is then tried again like any other.
- Opening a puzzle whose file has gone, is damaged or is out of reach brings back what this window last had of it, if anything.
- A file that arrives is copied aside only if its moves, its hints or its solving differ from what this window has. If it's damaged, it's moved aside like any other damaged file, and the report stops naming it.
- A file is damaged if it isn't whole, if the system won't read it, or if its work breaks a rule of the sheet. That last is found only on opening or saving its puzzle, and by the report. "Some of your saved work couldn't be read." shows on arriving and on opening the damaged puzzle, until the pupil's next work, or until the last damaged puzzle opens whole.
- A narrowed report only looks at the files that it's about, so other damage doesn't fail it. Any report ignores a file that isn't named as a pupil's work.
