# Reviews

## 2027-01-06, at 441ae3f
Two bugs, both about a save that's replaced during play. None was found in the puzzles, the hints, the screen or `--target`.

### Bugs, worst first
Each was seen in the built program, at 72 by 20, starting in an empty folder.

**1. A file that's copied over a running game's save is overwritten, with no warning.**
- Input: run with `--seed 8 --save backup`, solve puzzles 1 and 2, and press q. Run with `--seed 7 --save g`, and leave it running. On another terminal, run `cp backup g`. In the game, press →, q.
- Right answer: g still holds the copy, the header shows "NOT SAVED", and q says why and exits with 1, as it does after `mv backup g`. The ticket and NOTES.md say "A running game never overwrites another file that has taken its save's place."
- What it did: it showed no warning, exited with 0, and wrote seed 7's game over the copy. `--save g` now says "Puzzle 1 of 12, 0 solved", and the two wins are gone from it. The same happens with `.starting-row`, and to a file that's no game (`echo hello > g`).

**2. A save that's moved during play, with a link left in its place, is no longer saved to.**
- Input: run with `--seed 7 --save g`. On another terminal, run `mv g k; ln -s k g`. In the game, press h, Space, h, Space, q.
- Right answer: the win is saved in k, and q exits with 0. NOTES.md says that a game is kept in the file that a link leads to, and that "NOT SAVED" lasts only until the name "holds what it last saved". Here g leads to the game's own file, unchanged.
- What it did: it showed "NOT SAVED" at every change. q printed "A save was denied, because the path is a link that this program can't follow. …" and "starting-row: can't use g: access is denied", and exited with 1. `--save g` then opened through the same link, without the win.

### For the owner to decide
NOTES.md names or implies each of these. Each was tried, and could cost a player something.
- Should Ctrl-C try a failed save again, as q does? Move the save's folder away, win a puzzle, move it back and press Ctrl-C. The win is lost though it could have been saved. The header warned of it, but nothing is printed.
- Should q check that the save is still whole? Win a puzzle, cut the file short from outside, and press q. It exits with 0, and the next run refuses the file, so all twelve puzzles are lost. If the mend for bug 1 treats a cut file as someone else's, a further change won't repair it either, as it does today.
- Should a named target bring its locks? `--seed 7` deals puzzle 12 with cells 1, 3, 10 and 14 locked. `--seed 7 --target 12:1010101001100100` has the same target with cells 7, 10, 13 and 16 locked, so it isn't the puzzle that was met.
- The open question in NOTES.md stands: `--target 1:101010` has a solution, but is refused as too easy.

### What was tried, and was right
- About 22,000 random keys in saved and `--target` games, at many sizes, with 556 stops by q, Ctrl-C, SIGKILL, SIGHUP and SIGTERM. After each, the screen was compared with a separate version in Python, which also checked each hint against every solution.
- 2,908 targets against that version: all those of puzzles 1 to 5, and a sample of the rest. The slowest took 13 ms. Also malformed `--target`s, the extreme seeds, and a trace of the files that a `--target` game opens.
- A save cut at every length, doubled and padded. Of 500 with one bit changed and the checksum mended, 395 were refused, and in the other 105 hints solved all twelve puzzles.
- Odd paths and HOMEs, chains and loops of links, a save that was removed or replaced by `mv`, writes that fail, and 40 races of four copies for one file.
- Suspending, closing the terminal, sizes from 1 by 1 to 1000 by 300, bursts of keys, odd keys and pastes at a question, and piping the program into itself.

## 2027-01-06, second review, at a91ff70
This looked where the review above didn't, and found one more bug about a save that's moved during play. No code has changed since that review, so its two bugs stand.

### Bug
It was seen in the built program, at 72 by 20, starting in an empty folder.

**3. If a linked save is moved during play and its link is updated, progress goes to the old place, with no warning.**
- Input: run with `--seed 7 --save k`, press q, and run `ln -s k g`. Run with `--save g`. On another terminal, run `mv k k2; ln -sf k2 g`. In the game, press h, Space, h, Space, q. Run with `--save g` again.
- Right answer: "Puzzle 1 of 12, 1 solved", or at least "NOT SAVED" and exit code 1 from the run before. NOTES.md says that the game "is kept in the file that it leads to, which is in use under either name", and in rule 14 that stopping and starting makes no difference. Here g still leads to the game's own file.
- What it did: it showed no warning, and exited with 0. `--save g` then said "Puzzle 1 of 12, 0 solved". The win was in a new file k, which nothing leads to and no message names. Once the game had saved, a second `--save g` also started beside it, where it had been refused as in use.
- The same happens if the file takes its link's place (`mv k g`), and with no options when `.starting-row` is the link (`mv k .starting-row`). Unlike in bug 2, the name was a link from the start, and nothing warns.

### For the owner to decide
- Should a delayed ← be able to deal a new puzzle? A terminal sends ← as Esc, `[`, `D`. If a slow connection leaves a gap of over 50 ms inside it, the `D` is read as d. With `--seed 7 --save g`, a gap of 60 ms replaced puzzle 1 and saved that, and one of 40 ms didn't. After a flip it only asks, so what's lost is an untouched target. It isn't counted as a bug, since it follows from the rules on Esc and on capitals.
- Should a save with two hard links be refused, or the limit be written down? After `ln g k`, the first save through g leaves k with the old game, which a second copy can then play.

### Noticed, and not counted
These come from the libraries.
- If the save's folder is read-only, q prints an extra line that ends "(said once an hour)".
- SIGTERM during a save that stalls for 7 s prints a stack trace, though NOTES.md says that signals give no message. The save from before that change was whole.
- If a paste begins and its end never arrives, no key works, not even Ctrl-C.

### What was tried, and was right
- Files and folders that can't be read, written or listed, and a save made read-only during play. A private save stays private.
- 60 seeds with random keys, in the version from before `--target` (ee9c4d0), in this one, and in one after the other. The saves were the same, byte for byte.
- 10,000 deals in one saved game, and 2,400 failed saves followed by a good one. Open files didn't grow, and the deals took under 4 MB.
- A slow disk, a save that stalls for 35 s, and keys that arrive just behind q or Ctrl-C.
- Names of up to 256 bytes, paths with `/./` and `..`, linked folders, and a folder that's replaced during play.
- About 30 odd command lines, such as missing values, repeated options and `=` forms.
- Other terminals' codes for arrows and function keys, and arrows split briefly during a fan or a save. NO_COLOR, a dumb or unset TERM, and a terminal that reports no size.
- Under tmux and bash: `bg`, `fg`, `kill %1`, starting in the background, a resize while suspended at a question, and solving all twelve puzzles.
