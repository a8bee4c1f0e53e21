# Find the Starting Row

This is a puzzle game for the terminal, for anyone who likes to work out how a cellular rule behaves.
You flip cells in the top row until the rule, several generations later, produces the target at the
bottom. Any row that reaches the target wins. The twelve puzzles grow from 6 cells and 3 generations
to 16 cells, 7 generations and 4 locked cells.

## Build it and play
You need Stet, and a terminal of at least 72 by 20.

    stet build
    tmp/main --seed 7

Press →, → and Space to flip the third cell. At 72 by 20, you'll see this:

```text
Find the Starting Row                           Puzzle 1 of 12, 0 solved
            1      2      ▼      4      5      6        ╭ Rule 50 ─────╮
                        ██████                          │ ■ ■ ■  · ■ ■ │
 start ·│   ·      ·    ██████   ·      ·      ·    │·  │   ·      ·   │
                        ▀▀▀▀▀▀                          │              │
                 ██████        ██████                   │ ■ ■ ·  · ■ · │
     1 ·│   ·    ██████   ·    ██████   ·      ·    │·  │   ·      ·   │
                 ▀▀▀▀▀▀        ▀▀▀▀▀▀                   │              │
          ██████        ██████        ██████            │ ■ · ■  · · ■ │
     2 ·│ ██████   ·    ██████   ·    ██████   ·    │·  │   ■      ■   │
          ▀▀▀▀▀▀        ▀▀▀▀▀▀        ▀▀▀▀▀▀            │              │
                 ██████        ██████ ░░░░░░ ██████     │ ■ · ·  · · · │
     3 ·│   ·    ██████   ·    ██████ ░░░░░░ ██████ │·  │   ■      ·   │
                 ▀▀▀▀▀▀        ▀▀▀▀▀▀ ░░░░░░ ▀▀▀▀▀▀     │              │
                                 ×      ×      ×        │·│ always off │
                 ██████               ██████            │   past edges │
target ·│   ·    ██████   ·      ·    ██████   ·    │·  │              │
                 ▀▀▀▀▀▀               ▀▀▀▀▀▀            ╰──────────────╯
3 cells miss the target. Flip cells in the top row until none is red.
←→ move  space flip  h hint  r restart  n next  p back  d deal  q quit
```

Now press → and Space. The status line says "Solved in 2 flips with 0 hints. Press n for the next
puzzle." Press q to quit.

| Key | What it does |
|-|-|
| ← → | Move the `▼` along the starting row. |
| Space | Flip the cell under the `▼`. |
| h | Get a hint, which names a flip toward your nearest solution and moves there. |
| n, p | Go to the next or the previous puzzle. Each puzzle keeps its progress. |
| r | Restart this puzzle. |
| d | Deal another puzzle of the same level in place of this one. |
| y | Say yes to r or d, which ask first once you've flipped a cell. |
| q | Quit. |

Each cell follows from the three above it. The chart shows all eight cases, and highlights the one at
the `▼`. Beyond the wall at each edge, `·│`, cells are always off.

A cell that misses the target is red, with a `×` below it. It's solid if it should be off, and shaded
if it should be on. Yellow shows what your latest flip changed, and a `○` is a cell that it turned
off. A `#` marks a locked cell, and has a solid background if that cell is on.

## Choose a game
- `tmp/main` carries on your game, which it saves at each change in `.starting-row` in your home
  folder, HOME. If there's no such file, a new game is saved there at once, so remove it to start over.
- `tmp/main --save FILE` keeps the game in FILE instead. A saved game needs this if HOME is unset or empty.
- `tmp/main --seed 7` deals the same puzzles each time, in a throwaway game that reads and writes no
  file. With `--save` too, a new game is dealt from that seed, and a game from another seed is refused.
- `tmp/main --target 3:11111101` opens on puzzle 3 with that target, written from the left with 1 for
  on and 0 for off. The program chooses the locks, and the other puzzles are as usual. It's a throwaway
  game, so it can't go with `--save`. If the target is mistyped, can't be reached or is too easy for
  that puzzle, one line says so, and the exit code is 2.

## What's proved, and what's only tested
`stet prove` proves these rules about the game's actions:

- Every puzzle can be solved without changing a locked cell. A row wins exactly when the rule takes it
  to the target.
- Until you've won there's always a hint, and its flip brings you one step closer to your nearest solution.
- A flip changes only the cell at the cursor, and never a locked one. No action changes another puzzle.
- Each puzzle begins unsolved, with its level's rule, size and number of locks. Once you've flipped a
  cell, it's never restarted or replaced unless you say yes.
- Any game that you can reach is rebuilt from its saved values with the same puzzles, progress and deals
  to come. No save can crash the code that rebuilds it, or give a puzzle that has no solution.
- Any target that you could meet in a puzzle is accepted for it, and with `--target` no saved game is opened.

Most of these proofs say what an action does if it finishes, and don't rule out a crash or a hang. The
dealer checks each puzzle and draws again if it's too easy, and that it soon finds one is only tested.

The keys, the screen and reading the options are only tested. So is getting your game to the disk and
back, including all that the next section says. `stet test --scripts` compares the screen with a plain
version of the game, tries failing disks on a simulated machine, and plays the built program.

## Where a save goes
A game won't start from a file that's in use by another game, is damaged or can't be read, or where a
new game can't be written. One line says why, the exit code is 1, and the file is left as it was.

Each save goes to wherever FILE, or `.starting-row`, leads at that moment, and a link stays a link. It
replaces the file there only if that holds exactly what this game last saved or opened, and no other
game has it. If there's no file, it writes one. Anything else is left as it is, even your own save cut
short, and removing it lets the game save again. When a save fails, the game goes on with a red
"NOT SAVED" in the header until a later one works.

While "NOT SAVED" shows, q and Ctrl-C try the save once more, which writes a missing file again.
Otherwise they check that nothing else has taken the save's place, and a file that you removed stays
gone. Moving it away counts as removing it. If the save or the check fails, they print
`starting-row: can't use FILE: REASON`, and q exits with 1. Ctrl-C always exits with 130.

## Limits
- The game looks at the file, and then replaces it. A copy or a link that lands in the instant between
  the two can be lost. So can what a program writes later to a file that it opened before the save.
- The game only looks when it saves. If you swap its file for an exact copy, as a move to another disk
  does, a second game can open that before your next change. The second then has the file, and the first
  shows "NOT SAVED".
- Hard links part at the first save, and the other name keeps the older game.
- If a save fails because its folder is read-only, an extra line that ends "(said once an hour)" is
  printed when the game ends.
- If a save is still stalled 5 seconds after a signal such as SIGTERM, the program ends with a stack
  trace. The file is still whole, but may lack that last change.
- An arrow that a slow connection splits by over 50 ms is read as separate keys. A split ← ends in D, so
  it deals a new puzzle, or asks to if you've flipped a cell.
- If a paste begins and its end never arrives, no key works, not even Ctrl-C.

[NOTES.md](NOTES.md) has the finer rules, and [AGENTS.md](AGENTS.md) is a guide to the code.
