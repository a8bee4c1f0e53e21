// A slow, plain version of the game for tests to compare with. Its rows are text, such as "#..#",
// and it calls none of the program's code.

pub fn bits(cells: Str) -> u16 {
  var number = 0
  for cell in reverse cells.bytes { number = 2 * number + Int(cell == '#') }
  u16(number)
}

pub fn picture(number: Int, width: Int) -> Text {
  var cells = ""
  for column in 0..width {
    cells.add(if number / 2.pow(column) % 2 == 1 { "#" } else { "." })
  }

  cells
}

// A rule's binary digits give the outcomes for these, in this order.
const neighborhoods = ["###", "##.", "#.#", "#..", ".##", ".#.", "..#", "..."]

pub fn step(rule: u8, cells: Str) -> Text {
  outcomes = rule.to_radix(2, 8)
  padded = ".{cells}."
  var next = ""
  for column in 0..cells.size {
    at = neighborhoods.find(padded[column..column + 3]) else panic("cells are # or .")
    next.add(if outcomes[at] == '1' { "#" } else { "." })
  }

  next
}

pub fn run(rule: u8, generations: Int, start: Str) -> Text {
  var cells = "{start}"
  for _ in 0..generations { cells = step(rule, cells) }
  cells
}

// Returns the fewest flips that take `start` to a row that reaches `target`. A "#" in `locked`
// marks a cell that can't be flipped.
pub fn fewest_flips(rule: u8, generations: Int, start: Str, locked: Str, target: Str) -> Int? {
  var counts = List<Int>()
  for number in 0..2.pow(start.size) {
    cells = picture(number, start.size)
    var flips = List<Int>()
    for column in 0..start.size {
      if cells[column] != start[column] { flips.push(column) }
    }

    if flips.all(column => locked[column] == '.') and run(rule, generations, cells) == target {
      counts.push(flips.size)
    }
  }

  counts.min()
}

// Returns the most flips that `target` can be made to take, by locking `locks` cells on or off.
// It's none if no row reaches the target.
pub fn most_flips(rule: u8, generations: Int, locks: Int, target: Str) -> Int? {
  rows = List.filled_by(2.pow(target.size), number => picture(number, target.size))
  solutions = rows.filter(row => run(rule, generations, row) == target)

  // The fewest flips, for each choice of cells to lock and of which of those are on.
  var fewest = Map<(Text, Text), Int>()
  for locked in rows.filter(row => row.count("#") == locks) {
    for solution in solutions {
      to_flip = only_in(solution, locked)
      edit flips = fewest.get_or_insert((locked, only_in(solution, to_flip)), target.size)
      flips = min(flips, to_flip.count("#"))
    }
  }

  fewest.values().max()
}

pub fn cells_where(width: Int, holds: fn(Int) -> Bool) -> Text {
  List.filled_by(width, column => if holds(column) { "#" } else { "." }).join("")
}

fn differences(a: Str, b: Str) -> Text { cells_where(a.size, column => a[column] != b[column]) }

fn only_in(a: Str, b: Str) -> Text {
  cells_where(a.size, column => a[column] == '#' and b[column] == '.')
}

// What a player sees on the board. In each text but a label, a "#" is a cell that looks that way.
pub data Board { cursor: Text, locks: Text, crosses: Text, rows: List<BoardRow> }
pub data BoardRow { label: Text, on: Text, red: Text, shaded: Text, yellow: Text, rings: Text }

pub fn Board.starting_row(self) -> Text { @rows[0].on }

pub fn Board.target(self) -> Text { @rows[@rows.size - 1].on }

fn plain_row(label: Str, on: Str) -> BoardRow {
  no_cells = ".".repeat(on.size)
  BoardRow { label, on, red: no_cells, shaded: no_cells, yellow: no_cells, rings: no_cells }
}

pub data Puzzle { rule: u8, generations: Int, opening: Text, locks: Text, target: Text }

pub data Game {
  puzzle: Puzzle,
  row: Text,
  previous_row: Text,
  cursor: Int = 0,
  // The column to flip, and the distance to the nearest solution.
  hint: (Int, Int)? = none,
  flips: Int = 0,
  hints: Int = 0,
}

pub fn Game.new(puzzle: Puzzle) -> Game {
  Game { puzzle, row: puzzle.opening, previous_row: puzzle.opening }
}

pub fn Game.misses(self) -> Text {
  differences(run(@puzzle.rule, @puzzle.generations, @row), @puzzle.target)
}

pub fn Game.is_won(self) -> Bool { not @misses().contains("#") }

pub fn Game.move_by(edit self, step: Int) { @cursor = (@cursor + step).clamp(0, @row.size - 1) }

pub fn Game.flip(edit self) {
  if @is_won() or @puzzle.locks[@cursor] == '#' { return }
  @previous_row = @row
  @row = cells_where(@row.size, column => (@previous_row[column] == '#') != (column == @cursor))
  @hint = none
  @flips += 1
}

// The caller finds the hint, since `fewest_flips` is too slow for a wide board.
pub fn Game.take_hint(edit self, column: Int, flips_left: Int) {
  if @hint is none { @hints += 1 }
  @hint = (column, flips_left)
  @cursor = column
}

// Returns the three cells around the cursor, and then the one below them.
pub fn Game.highlight(self) -> Text {
  above = ".{@row}."[@cursor..@cursor + 3]
  below = step(@puzzle.rule, @row)[@cursor..@cursor + 1]
  "{above}{below}"
}

fn counted(count: Int, noun: Str) -> Text {
  if count == 1 { "1 {noun}" } else { "{count} {noun}s" }
}

pub fn Game.status(self, are_all_solved: Bool) -> Text {
  if @is_won() {
    advice = if are_all_solved {
      "That's all 12! Press d for more."
    } else {
      "Press n for the next puzzle."
    }

    return "Solved in {counted(@flips, "flip")} with {counted(@hints, "hint")}. {advice}"
  }

  if @puzzle.locks[@cursor] == '#' { return "Cell {@cursor + 1} is locked, and can't be flipped." }
  if @hint is some((column, flips_left)) {
    return "Hint: flip cell {column + 1}. Your nearest solution is {counted(flips_left, "flip")} away."
  }

  misses = @misses().count("#")
  verb = if misses == 1 { "misses" } else { "miss" }
  "{counted(misses, "cell")} {verb} the target. Flip cells in the top row until none is red."
}

// The latest flip's changes are yellow, down as far as the generation `fan_depth`.
pub fn Game.board(self, fan_depth: Int) -> Board {
  var rows: List<BoardRow> = [plain_row("start", @row)]
  for depth in 1..=@puzzle.generations {
    on = run(@puzzle.rule, depth, @row)
    was_on = run(@puzzle.rule, depth, @previous_row)
    var row = plain_row("{depth}", on)
    if depth == @puzzle.generations {
      row.red = @misses()
      row.shaded = only_in(@puzzle.target, on)
    } else if depth <= fan_depth {
      row.yellow = differences(was_on, on)
      row.rings = only_in(was_on, on)
    }

    rows.push(row)
  }

  rows.push(plain_row("target", @puzzle.target))
  cursor = cells_where(@row.size, column => column == @cursor)
  Board { cursor, locks: @puzzle.locks, crosses: @misses(), rows }
}
