# Find the Starting Row

A puzzle for the terminal. Flip cells in the top row until a cellular rule, several generations
later, produces the target at the bottom. The twelve puzzles grow from 6 cells and 3 generations
to 16 cells, 7 generations and 4 locked cells.

    stet build
    tmp/main             # needs a terminal of at least 72 by 20
    tmp/main --seed 7    # deals the same puzzles each time

| Key | What it does |
|-|-|
| ← → | Move along the starting row |
| Space | Flip the cell under the `▼` |
| h | Hint: name a flip, and move to it |
| r | Restart this puzzle |
| n, p | Go to the next or the previous puzzle |
| d | Deal a puzzle of the same level, with another target, in place of this one |
| q | Quit |

## Reading the screen
- Each cell follows from the three above it. The chart shows all eight cases, and highlights the one at the cursor.
- Beyond the wall at each edge, `·│`, cells are always off.
- Cells that miss the target are red, with a `×` below: solid if they should be off, and shaded if they should be on.
- Yellow shows what your latest flip changed on the way down. A `○` is a cell that it turned off.
- A `#` marks a locked cell.

## What's proved
- Every puzzle can be solved without changing a locked cell.
- A row wins exactly when its last generation equals the target.
- Until you've won there's always a hint. It names an unlocked cell whose flip brings you one flip closer to your nearest solution, and the distance that it gives is exact. If one flip would win, the hint's flip wins.
- A locked cell never changes, and a flip changes only the cell at the cursor.
- Each generation follows from the one above by the rule, with off cells beyond the edges.
- No puzzle is dealt already solved. The dealer checks each one and draws again if it's too easy. That it soon finds one is only tested.

## What's only tested
The keys and all that's drawn. The generations, the red marks and the chart are read back from the
screen and compared with a plain version of the game, and a script solves the largest puzzle in the
built program.
