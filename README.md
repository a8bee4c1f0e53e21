# Find the Starting Row

A puzzle for the terminal. Flip cells in the top row until a cellular rule, several generations
later, produces the target at the bottom. The twelve puzzles grow from 6 cells and 3 generations
to 16 cells, 7 generations and 4 locked cells.

    stet build
    tmp/main                      # carries on your game, in a terminal of at least 72 by 20
    tmp/main --save g             # keeps the game in the file g instead
    tmp/main --seed 7             # a throwaway game, with the same puzzles each time
    tmp/main --target 3:11111101  # a throwaway game that opens on puzzle 3, with that target

| Key | What it does |
|-|-|
| ← → | Move along the starting row |
| Space | Flip the cell under the `▼` |
| h | Hint: name a flip, and move to it |
| r | Restart this puzzle |
| n, p | Go to the next or the previous puzzle |
| d | Deal a puzzle of the same level, with another target, in place of this one |
| y | Say yes to r or d, which ask first once you've flipped a cell. Another key keeps the puzzle |
| q | Quit |

A capital does the same as its small letter. An arrow that a slow connection splits is read as separate keys.

## Your saved game
The game saves itself at each change, and carries on where you left it, however it ended. All twelve puzzles come back, and so do the deals still to come. Leaving turns a question down.

- With no options, it's kept in `.starting-row` in your home folder, HOME. `--save FILE` keeps it in FILE instead, which a saved game needs if HOME is unset or empty.
- If that file doesn't exist, a new game begins and is saved at once. Remove the file to start over.
- `--seed N` alone is a throwaway game. It reads and writes no file.
- With `--seed N` and `--save FILE`, a new game is dealt from that seed. An existing game carries on if it began from that seed, and is otherwise refused.
- A file is also refused if another copy is using it, if it's damaged or can't be read, or if a new game can't be written there. One line says why, the exit code is 1, and the file is left as it was.
- If a save fails, the game goes on with a red "NOT SAVED" in the header, until a later save works.

### If you move or replace it during play
Each save goes to wherever FILE leads at that moment, and a link stays a link. That goes for `.starting-row` too.

- If the file there holds exactly what this game last saved or opened, and no other copy has it, the game is saved there.
- If there's no file there, it's written again.
- Anything else is left as it is, however it got there, even your own save cut short. The header shows "NOT SAVED" until a later save works. Removing the other file lets the game save again, at your next change or when you leave.

There are three limits:

- The game looks at the file, and then replaces it. A copy or a link that lands in the very instant between the two can be lost. So can what a program writes later to a file that it opened before the save.
- The game only looks when it saves. So if you swap its file for an exact copy, as a move to another disk does, a second game can open that before your next change. The second then has the file, and the first shows "NOT SAVED".
- Hard links part at the first save, and the other name keeps the older game.

### When you leave
If "NOT SAVED" shows, q and Ctrl-C try the save once more, which writes a missing file again. Otherwise they check that FILE doesn't lead to anything but what the game last saved or opened. If either fails, they print `starting-row: can't use FILE: REASON`, and leave any other file as it is. q then exits with 1. Ctrl-C always exits with 130.

A file that you removed after your last change was saved stays gone, and nothing is printed. Moving it away counts as removing it.

## Playing a target that you name
`--target N:ROW` plays a target again, or one from a friend. N is a puzzle's number, from 1 to 12. ROW is the target, written from the left, with 1 for on and 0 for off.

- The game opens on puzzle N, with its usual rule, generations and number of locks. The program chooses the locks, and with `--seed` it chooses the same ones each time.
- The other eleven puzzles are dealt as usual. r keeps ROW, and d deals another target.
- It's a throwaway game, so it doesn't need HOME, and can't go with `--save`.
- A bad `--target` gets one line that says what's wrong, and exit code 2. That includes a target that no starting row reaches, and one that's too easy for puzzle N wherever the locks go. Any target that you've met in puzzle N is accepted.

## Reading the screen
- Each cell follows from the three above it. The chart shows all eight cases, and highlights the one at the cursor.
- Beyond the wall at each edge, `·│`, cells are always off.
- Cells that miss the target are red, with a `×` below: solid if they should be off, and shaded if they should be on.
- Yellow shows what your latest flip changed on the way down. A `○` is a cell that it turned off.
- A `#` marks a locked cell, and has a solid background if that cell is on.

## What's proved
- Every puzzle can be solved without changing a locked cell.
- A row wins exactly when its last generation equals the target, and the cells that count as misses are exactly those that differ.
- Until you've won there's always a hint. It names an unlocked cell whose flip brings you one flip closer to your nearest solution, and the distance that it gives is exact. If one flip would win, the hint's flip wins.
- A locked cell never changes. A flip changes just the cell at the cursor, and is refused only if that's locked or you've won.
- Each generation follows from the one above by the rule, with off cells beyond the edges.
- Each of the twelve puzzles always has its own level's rule, size and number of locks, and opens at least that level's number of flips from a solution.
- The puzzle that you get, at first or after a restart or a new deal, is unsolved, with its unlocked cells off and no flips or hints counted. A restart keeps the puzzle, and a new deal has a different target from the one that it replaces.
- Once you've flipped a cell, that puzzle is never restarted or replaced, and a win is never lost, unless you say yes to a question about it. A yes does what was asked, and with no question it changes no puzzle. With no flip counted, a restart or a new deal happens at once.
- Asking a question, or turning it down, changes no puzzle and nothing that will be dealt later.
- Moving takes the cursor one cell, stops at the ends, and changes nothing else in any puzzle. A hint changes no cell.
- Nothing that you do changes a puzzle that isn't on the screen. Going to the next or the previous puzzle changes none of them.
- Restoring what was saved gives the same game: the puzzle on the screen, the deals to come, and each puzzle's target, locks, row, cursor, counts, hint and latest flip. Only a question is gone, and each highlight is fully spread. No game that you can reach is refused, up to 2^62 flips in a puzzle.
- Nothing in a save can crash the code that makes a game of it. The save is either refused, or gives twelve solvable puzzles of the right levels, with no locked cell changed and no wrong hint.
- With `--seed N`, a saved game carries on only if the seed that's saved in it is N.
- A named target opens on its own puzzle, unsolved and with no flips or hints counted, and the rules of play above hold for it too. Naming it doesn't change the seed's other eleven puzzles, or the random numbers for later deals.
- Any target that you could meet in puzzle N is accepted for puzzle N, whatever the seed.
- With `--target`, no saved game is ever opened.

## Where the proofs stop
- The proofs cover each action, such as a flip or a yes, but not which key calls it, or anything that's drawn.
- They don't say that moving, flipping, a hint, a restart or changing puzzles leaves the deals to come alone.
- That you can't change puzzles while a question shows is checked on every call.
- The dealer checks each puzzle as it deals it, and draws again if it's too easy or repeats the target. That it soon finds one is only tested.
- That the seed, N and ROW that you type are the ones that the game uses is only tested. So is that a saved game does carry on when its seed matches.
- The proofs take each level's numbers from the table in src/levels.stet. Tests check that the levels grow, and the sizes of the first and the last.
- That your progress reaches the disk and comes back isn't proved. The proofs cover what's picked to be saved, and the game that's rebuilt from it. Turning that into bytes and back, when it's saved, and reading, locking and replacing the file are only tested.
- The search for a hint is proved to finish and never to crash, and making a game of a save never to crash. The other proofs say what an action does if it finishes, and don't rule out a crash or a hang.

## What's only tested
- The keys and the screen. Generated keys are played beside a plain version of the game, on every level and at many sizes. After each, the board, the status line, the count of solved puzzles and the chart's highlight are read back from the screen and compared.
- That only y says yes, that other keys only take a question away, and that a question outlasts a resize.
- That each capital does what its small letter does, and that the status line says why whenever Space can't flip a cell.
- The marks. The `▼`, a `#`, a `×` and the cell's number are checked in every column of every level's width.
- That a puzzle looks just as you left it, whatever you did in another.
- The chart, for all 256 rules, and the fan's spread.
- That targets and locks vary, that `--seed` repeats a deal, and that the terminal is put back.
- That stopping and starting again changes nothing on the screen. Generated keys and stops are played beside an unbroken run.
- That a change is saved before it's shown, and that a kill, a power cut or a failing disk during a save leaves the game from just before it or just after. These run on a simulated machine.
- That two copies never play from one file, even if they start together, and that a refused file is unchanged.
- That a file that's cut short, added to or changed in any one bit is refused as damaged.
- That a save goes where FILE leads, and replaces nothing but what was last saved. Generated copies, moves, links, removals and edits are made between saves and during a slow one. During a slow one, they're made to folders too.
- That q and Ctrl-C print nothing just when the game comes back or you've removed it, after the same kinds of commands, and that a signal makes no last try.
- Which file is used, each refusal's message, and "NOT SAVED".
- That one seed's twelve puzzles, and one file that an earlier version saved, are as they were.
- How `--target` is read, each of its errors, that its locks vary and a seed repeats them, and that it leaves HOME as it was. Which targets are refused, and why, is compared with a plain version on some of the smaller levels.
- A script solves the largest puzzle in the built program, and answers both questions. It also suspends, kills and resumes a game, moves its folder away, moves its file behind a link, cuts it short, and solves the named target that has the most solutions.
