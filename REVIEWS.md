# Reviews

## 2027-01-06, at 441ae3f
Two bugs, both about a save that's replaced during play. None was found in the puzzles, the hints, the screen or `--target`.

### Bugs, worst first
Each was seen in the built program, at 72 by 20, starting in an empty folder.

**1. A file that's copied over a running game's save is overwritten, with no warning.**
- Input: run with `--seed 8 --save backup`, solve puzzles 1 and 2, and press q. Run with `--seed 7 --save g`, and leave it running. On another terminal, run `cp backup g`. In the game, press →, q.
- Right answer: g still holds the copy, the header shows "NOT SAVED", and q says why and exits with 1, as it does after `mv backup g`. The ticket and NOTES.md say "A running game never overwrites another file that has taken its save's place."
- What it did: it showed no warning, exited with 0, and wrote seed 7's game over the copy. `--save g` now says "Puzzle 1 of 12, 0 solved", and the two wins are gone from it. The same happens with `.starting-row`, and to a file that's no game (`echo hello > g`).

**2. A save that's moved during play, with a link left in its place, is no longer saved to.**
- Input: run with `--seed 7 --save g`. On another terminal, run `mv g k; ln -s k g`. In the game, press h, Space, h, Space, q.
- Right answer: the win is saved in k, and q exits with 0. NOTES.md says that a game is kept in the file that a link leads to, and that "NOT SAVED" lasts only until the name "holds what it last saved". Here g leads to the game's own file, unchanged.
- What it did: it showed "NOT SAVED" at every change. q printed "A save was denied, because the path is a link that this program can't follow. …" and "starting-row: can't use g: access is denied", and exited with 1. `--save g` then opened through the same link, without the win.

### For the owner to decide
NOTES.md names or implies each of these. Each was tried, and could cost a player something.
- Should Ctrl-C try a failed save again, as q does? Move the save's folder away, win a puzzle, move it back and press Ctrl-C. The win is lost though it could have been saved. The header warned of it, but nothing is printed.
- Should q check that the save is still whole? Win a puzzle, cut the file short from outside, and press q. It exits with 0, and the next run refuses the file, so all twelve puzzles are lost. If the mend for bug 1 treats a cut file as someone else's, a further change won't repair it either, as it does today.
- Should a named target bring its locks? `--seed 7` deals puzzle 12 with cells 1, 3, 10 and 14 locked. `--seed 7 --target 12:1010101001100100` has the same target with cells 7, 10, 13 and 16 locked, so it isn't the puzzle that was met.
- The open question in NOTES.md stands: `--target 1:101010` has a solution, but is refused as too easy.

### What was tried, and was right
- About 22,000 random keys in saved and `--target` games, at many sizes, with 556 stops by q, Ctrl-C, SIGKILL, SIGHUP and SIGTERM. After each, the screen was compared with a separate version in Python, which also checked each hint against every solution.
- 2,908 targets against that version: all those of puzzles 1 to 5, and a sample of the rest. The slowest took 13 ms. Also malformed `--target`s, the extreme seeds, and a trace of the files that a `--target` game opens.
- A save cut at every length, doubled and padded. Of 500 with one bit changed and the checksum mended, 395 were refused, and in the other 105 hints solved all twelve puzzles.
- Odd paths and HOMEs, chains and loops of links, a save that was removed or replaced by `mv`, writes that fail, and 40 races of four copies for one file.
- Suspending, closing the terminal, sizes from 1 by 1 to 1000 by 300, bursts of keys, odd keys and pastes at a question, and piping the program into itself.
