# Notes

## Open questions
None.

## Rules that must always hold
1. When I enter a result, my opponent always gets the opposite one. So it is with pencil marks, rubbing out and undoing.
2. Every puzzle has exactly one answer, and nothing that the sheet or a child says is false of it.
3. I never have to guess: following the hints finishes any puzzle, whatever I've written so far.
4. A hint never tells me something false.
5. A hint never relies on a result that I couldn't know yet: only on the clues, and on what is both on my sheet and already deducible.
6. A puzzle's grade is honest: it needs a step of that grade's kind, and none harder.
7. I can't change a result that was legible from the start.
8. A grade and a number give me the same puzzle as the rest of the class, and as they did last term.
9. An Armenian or Russian letter never changes my sheet, my hint or my place, and never goes unanswered.
10. A hint never brings back a result that I'd ruled out in pencil without having said so.
11. Looking at the same hint again never raises my count.

## Other rules
- The screen is in English, and the children have Armenian names.
- A win is 1 point, a draw ½ and a loss 0. There are no tie-breaks, so "level" and "ahead" are about points alone.
- A remark about "the winner" or "the one who came last" also means that nobody shared that place.
- A remark that isn't about its speaker is made by "Someone", so that a name doesn't suggest who didn't win.
- A puzzle has two to six remarks, and its grade's steps need every one. A total or a legible result may be spare.
- A step carries a score through two comparisons at most, and adds up three children's scores at most.
- Of Queen puzzles 1 to 9999, seven need no adding of scores if a pupil chains more comparisons: 688, 1479, 4855, 5324, 6115, 9255 and 9908. They stay, since keeping the numbers matters more (rule 8).
- No step tries a result to see what follows from it, since that would be guessing.
- A hint uses the easiest kind of reasoning that's available. Within that kind, it prefers one that corrects a mistake.
- A hint may use as much of an entry as the steps bear out, even if the entry was a guess or is wrong, and needn't explain that step first.
- An explanation recalls each pencil mark that it relies on, as in "You know that Ani didn't lose to Davit". It takes results in ink as read.
- An open hint underlines each entry that it can't take as known, right or wrong. Its explanation then begins by saying not to count those.
- A hint may only narrow a game down, and then it's written in as pencil marks. It reads a pupil's marks as "nothing else is possible".
- Writing a hint in replaces what was in those squares, even a mark that was right but couldn't be deduced yet, so that a wrong mark never looks like the hint's own.
- If that would bring back a result that pencil marks had ruled out, the explanation's first page says "Writing this in replaces some of your pencil marks." It says so once, whether the marks are right or wrong.
- A game that the hint flatly contradicts gets "You wrote something else" instead. That ends the explanation, unless it's about pencil marks and there are several pages. Then it's on the first, since Enter works on any page (rule 10).
- A hint counts once in a puzzle, from its first press. Starting a puzzle, even the same one, begins at none.
- Two hints are the same if they conclude the same about the same games, so "Ruben beat Davit" is "Davit lost to Ruben". One that repeats only part of another counts by itself.
- A mistake isn't pointed out until a hint contradicts it, or the sheet is full. Then the clues that it breaks are named.
- A puzzle is solved only when every result is in pen.
- "Switch the keyboard to English." also shows in a window that's too small. It stays through keys that the screen doesn't listen for, and through clicks. Other alphabets, punctuation and pasted text don't bring it up.
- Nothing is saved. Quitting with `q` or starting another puzzle asks first, if a puzzle has been started and isn't solved. Ctrl-C leaves at once.
