# Notes

## Open questions
- **Language.** The brief is in English and doesn't ask for Armenian, so the screen is in English and the children have Armenian names. Do the pupils need it in Armenian?
- **What a pupil "could know".** A pupil may guess a result and be right. We take the strict reading: a hint uses an entry only once the program's own steps have reached it from the clues.

## Rules that must always hold
1. When I enter a result, my opponent always gets the opposite one. So it is with pencil marks, rubbing out and undoing.
2. Every puzzle has exactly one answer, and nothing that the sheet or a child says is false of it.
3. I never have to guess: following the hints finishes any puzzle, whatever I've written so far.
4. A hint never tells me something false.
5. A hint never relies on a result that I couldn't know yet: only on the clues, and on what is both on my sheet and already deducible.
6. A puzzle's grade is honest: it needs that grade's kind of reasoning, and none harder.
7. I can't change a result that was legible from the start.
