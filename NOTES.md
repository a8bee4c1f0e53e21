# Notes

## Rules that must always hold
1. Every puzzle can be solved without changing a locked cell.
2. Any starting row that reaches the target wins, and no other row does.
3. Until I've won there's always a hint, and it names a flip that brings me closer to my nearest solution.
4. A locked cell never changes, and a flip changes only the cell that I chose.
5. Each generation follows from the one above it just as the chart says, with off cells beyond both edges.
6. The cells marked in red are exactly those that miss the target.
7. No puzzle is already solved when I get it, at first or after a restart or a new deal, and each is of its own level.
8. The `▼` is over the cell that Space flips, and each `#` and `×` lines up with the cell that it's about.
9. Moving changes only the cursor, and nothing that I do changes a puzzle that isn't on the screen, or how it looks.
10. A new deal always changes the target.
11. Once I've flipped a cell, that puzzle is never restarted or replaced unless I answer y to the question about it.
12. Turning a question down leaves every puzzle exactly as it was, and has no effect on what a seed deals later.
13. Caps Lock makes no difference to anything that I do.

## Other rules
- Any puzzle can be played at any time, and each keeps its progress. After the last comes the first.
- A flip's yellow highlight spreads only while its puzzle is on the screen.
- Nothing is saved when the program ends.
- A puzzle opens with all its unlocked cells off, at least 2 flips from a solution at the first level and 5 at the last.
- A solved puzzle takes no more flips. Restarting it or dealing again makes it unsolved, and resets its counts of flips and hints.
- A new deal's target need only differ from the one that it replaces. An earlier target may come back.
- There's no undo for a restart or a new deal.
- A row that differs in a locked cell is no solution, even if it reaches the target, so no hint leads to it.
- A hint names the leftmost cell that differs from a nearest solution. Asking again before a flip doesn't count as another hint.
- A hint goes by flips, so following one can turn more cells red for a while.
- The cursor stops at the ends of the row, and can rest on a locked cell. The status line then says that it's locked, unless a question or a win is showing. A hint shows again once the cursor is on an unlocked cell, and isn't counted again.
- r and d ask first whenever a flip is counted, even if the puzzle is solved or the flip was flipped back. A hint alone doesn't make them ask.
- A question takes the place of any other message, and changes nothing else. A fan goes on spreading behind it.
- While a question shows, q and Ctrl-C still quit, and Ctrl-Z suspends and keeps the question. Any other key but y only takes it away. With no question, y does nothing.
- Pasted text doesn't answer a question, and nor does a key that the terminal library can't name, such as the keypad's 5 with Num Lock off.
- Esc followed within 50 ms by another key is read as that key with Alt, so the two together only take a question away.
- While the terminal is too small, the game's only key is q, and a question waits.
