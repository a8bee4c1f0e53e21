# Notes

## Rules that must always hold
1. Every puzzle can be solved without changing a locked cell.
2. Any starting row that reaches the target wins, and no other row does.
3. Until I've won there's always a hint, and it names a flip that brings me closer to my nearest solution. A row that differs in a locked cell is no solution.
4. A locked cell never changes, and a flip changes only the cell that I chose.
5. Each generation follows from the one above it just as the chart says, with off cells beyond both edges.
6. The cells marked in red are exactly those that miss the target. The `▼` is over the cell that Space flips, and each `#` and `×` lines up with its cell.
7. Each puzzle is of its own level, and is unsolved when I get it, at first or after a restart or a new deal. A new deal always changes the target.
8. Moving changes only the cursor, and nothing that I do changes a puzzle that isn't on the screen, or how it looks.
9. Once I've flipped a cell, that puzzle is never restarted or replaced unless I answer y to the question about it. Turning the question down changes no puzzle, and nothing that's dealt later.
10. Caps Lock makes no difference to anything that I do.
11. A saved game gives me the puzzles, hints, counts and deals of one unbroken run, whenever and however I stop and start again. If q or Ctrl-C prints nothing, the same FILE brings back the game that I left, unless I removed it after my last change.
12. A game never changes a file that isn't its own: one that it refused, one that I've put in its save's place, or one that another copy has. Two copies never play from one file at once.
13. No file, whatever it holds, crashes the program or gives me a game that breaks one of these rules.
14. A game begun with `--target` never reads or changes a saved game.
15. Without `--target`, each seed deals what it always has, and a game that an earlier version saved carries on.

## Other rules

### Puzzles and hints
- Any puzzle can be played at any time. After the last comes the first.
- A puzzle opens with all its unlocked cells off, at least 2 flips from a solution at the first level and 5 at the last.
- A solved puzzle takes no more flips. A restart keeps the puzzle, even a named target. Like a new deal, it resets the counts of flips and hints, and can't be undone.
- A new deal may bring back an earlier target, so long as it isn't the one that it replaces.
- A hint names the leftmost cell that differs from a nearest solution, gives the exact number of flips to it, and flips nothing. It goes by flips, so following it can turn more cells red for a while. It's counted once, however often I ask for it or see it before the next flip.
- The cursor stops at the ends of the row, and can rest on a locked cell.
- The status line shows the first of these that applies: a question, a win, that the cursor's cell is locked, a hint, and the count of misses.
- A flip's yellow highlight spreads only while its puzzle is on the screen.
- While the terminal is too small, the game's only key is q.

### Questions
- r and d ask first whenever a flip is counted, even if the puzzle is solved or the flip was flipped back. A hint alone doesn't make them ask.
- A question changes nothing but the status line, and a highlight goes on spreading behind it.
- y answers yes, and does nothing if there's no question. q and Ctrl-C still quit, which turns the question down. Any other key only takes it away, and so do Esc and a key within 50 ms of it, which are read as that key with Alt. But the question waits through Ctrl-Z, a terminal that's too small, pasted text, and a key that the terminal library can't name, such as the keypad's 5 with Num Lock off.

### Saves
- A change is saved before it's shown. A kill, a power cut or a failing disk during a save leaves the game from just before that change or just after it.
- The puzzle on the screen, each cursor and any hint come back too. A highlight comes back fully spread.
- Only a change to what comes back is saved, or tries a failed save again. A spreading highlight, a question and a key that does nothing aren't such changes.
- A signal, even SIGINT, ends the program with no last try, no check and no message of the game's own.
- The file has a checksum, so an edit makes it damaged even if the rules would allow the result. So does a count of more than 2^62 flips, which no play can reach.
- Only the bytes say whose a file is. So an exact copy of the latest save is saved over, and an older save of the same game isn't.
- A game whose file can be read but not written carries on, and shows "NOT SAVED" at its first change.
- A save fails if its file is moved or removed, or its folder is swapped for another, while it waits for the disk.
- A kill in the middle of saving can leave a hidden draft beside the file. The next save removes it.
- If FILE is a symbolic link, the file that it leads to is in use under either name. A folder, a pipe or a device can't be used.
- Having no terminal is reported before anything about HOME or the file.

### Named targets
- A target is too easy if every choice of locks leaves it already solved, or nearer to a solution than its level allows. Whether a target is refused doesn't depend on the seed.
- Any target that I've met in puzzle N is accepted for it. With `--seed` it gets the same locks each time, but they needn't be those that it had when I met it.
- Naming a target has no effect on what a seed deals later, except that d never repeats the target that it replaces.
- A named target doesn't need HOME.
- N is from 1 to 12, in decimal digits with no sign or spaces. If `--target` is given twice, the last one counts.
