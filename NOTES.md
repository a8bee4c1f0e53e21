# Notes

## Open questions
- Does moving a save away count as removing it, in rule 20? For now it does. If FILE leads to nothing and no warning shows, as after `mv g k` or moving its folder, q writes and prints nothing, and the game is in the moved file.
- Should q write a removed file again while "NOT SAVED" shows? For now it always does, since removing another file is how I let the game save again. So removing the file only starts me over if no warning shows.

## Rules that must always hold
1. Every puzzle can be solved without changing a locked cell.
2. Any starting row that reaches the target wins, and no other row does.
3. Until I've won there's always a hint, and it names a flip that brings me closer to my nearest solution.
4. A locked cell never changes, and a flip changes only the cell that I chose.
5. Each generation follows from the one above it just as the chart says, with off cells beyond both edges.
6. The cells marked in red are exactly those that miss the target.
7. No puzzle is already solved when I get it, at first or after a restart or a new deal, and each is of its own level.
8. The `▼` is over the cell that Space flips, and each `#` and `×` lines up with the cell that it's about.
9. Moving changes only the cursor, and nothing that I do changes a puzzle that isn't on the screen, or how it looks.
10. A new deal always changes the target.
11. Once I've flipped a cell, that puzzle is never restarted or replaced unless I answer y to the question about it.
12. Turning a question down leaves every puzzle exactly as it was, and has no effect on what a seed deals later.
13. Caps Lock makes no difference to anything that I do.
14. Stopping and starting again, at any point and in any way, makes no difference to a saved game: I get the puzzles, hints, counts and deals of one unbroken run.
15. No file, whatever it holds, crashes the program or gives me a game that breaks one of these rules.
16. A refused file is never changed, and two copies never play from one file at once.
17. A game begun with `--target` never reads or changes a saved game.
18. Without `--target`, each seed deals what it always has, and a game that an earlier version saved carries on.
19. A running game never overwrites anything that I've put in its save's place.
20. If q or Ctrl-C prints nothing, the same FILE brings back the game that I left, unless I removed it after my last change.

## Other rules
- Any puzzle can be played at any time, and each keeps its progress. After the last comes the first.
- A flip's yellow highlight spreads only while its puzzle is on the screen.
- A puzzle opens with all its unlocked cells off, at least 2 flips from a solution at the first level and 5 at the last.
- A solved puzzle takes no more flips. Restarting it or dealing again makes it unsolved, and resets its counts of flips and hints.
- A new deal's target need only differ from the one that it replaces. An earlier target may come back.
- There's no undo for a restart or a new deal.
- A row that differs in a locked cell is no solution, even if it reaches the target, so no hint leads to it.
- A hint names the leftmost cell that differs from a nearest solution. Asking again before a flip doesn't count as another hint.
- A hint goes by flips, so following one can turn more cells red for a while.
- The cursor stops at the ends of the row, and can rest on a locked cell. The status line then says that it's locked, unless a question or a win is showing. A hint shows again once the cursor is on an unlocked cell, and isn't counted again.
- r and d ask first whenever a flip is counted, even if the puzzle is solved or the flip was flipped back. A hint alone doesn't make them ask.
- A question takes the place of any other message, and changes nothing else. A fan goes on spreading behind it.
- While a question shows, q and Ctrl-C still quit, and Ctrl-Z suspends and keeps the question. Any other key but y only takes it away. With no question, y does nothing.
- Pasted text doesn't answer a question, and nor does a key that the terminal library can't name, such as the keypad's 5 with Num Lock off.
- Esc followed within 50 ms by another key is read as that key with Alt, so the two together only take a question away.
- An arrow that a slow connection splits is read as separate keys.
- While the terminal is too small, the game's only key is q, and a question waits.
- A highlight comes back fully spread, and a question doesn't come back.
- Only a change to what comes back is saved, or tries a failed save again. A spreading fan, a question and a key that does nothing aren't such changes.
- A signal, even SIGINT, ends the program with no last try, no check and no message.
- The file has a checksum, so an edit makes it damaged even if the rules would allow the result. So does a count of more than 2^62 flips, which no play can reach.
- A game whose file can be read but not written carries on, and shows "NOT SAVED" at its first change.
- A kill in the middle of saving can leave a hidden draft beside the file. The next save removes it.
- A save also fails if its file is moved or removed, or its folder is swapped for another, while it waits for the disk.
- Only the bytes say whose a file is. So an exact copy of the latest save is saved over, and an older save of the same game isn't.
- If FILE is a symbolic link, the file that it leads to is in use under either name. A folder, a pipe or a device can't be used.
- Having no terminal is reported before anything about HOME or the file.
- `--target` is a usage error if no starting row reaches ROW (rule 1), or if every choice of locks leaves it already solved or nearer to a solution than its level allows (rule 7). Whether it's refused doesn't depend on the seed.
- A named target's locks needn't be those that it had when I met it, even with the same seed.
- Naming a target has no effect on what a seed deals later, except that d never repeats the target that it replaces.
- N in `--target` is decimal digits, with no sign or spaces. If `--target` is given twice, the last one counts.
