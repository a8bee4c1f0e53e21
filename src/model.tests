// A slow, plain version of the game for tests to compare with. Its rows are text, such as "#..#",
// and it calls none of the program's code.

pub fn bits(cells: Str) -> u16 {
  var number = 0
  for cell in reverse cells.bytes { number = 2 * number + Int(cell == '#') }
  u16(number)
}

pub fn picture(number: Int, width: Int) -> Text {
  var cells = ""
  for column in 0..width {
    cells.add(if number / 2.pow(column) % 2 == 1 { "#" } else { "." })
  }

  cells
}

// A rule's binary digits give the outcomes for these, in this order.
const neighborhoods = ["###", "##.", "#.#", "#..", ".##", ".#.", "..#", "..."]

pub fn step(rule: u8, cells: Str) -> Text {
  outcomes = rule.to_radix(2, 8)
  padded = ".{cells}."
  var next = ""
  for column in 0..cells.size {
    at = neighborhoods.find(padded[column..column + 3]) else panic("cells are # or .")
    next.add(if outcomes[at] == '1' { "#" } else { "." })
  }

  next
}

pub fn run(rule: u8, generations: Int, start: Str) -> Text {
  var cells = "{start}"
  for _ in 0..generations { cells = step(rule, cells) }
  cells
}

// Returns the fewest flips that take `start` to a row that reaches `target`. A "#" in `locked`
// marks a cell that can't be flipped.
pub fn fewest_flips(rule: u8, generations: Int, start: Str, locked: Str, target: Str) -> Int? {
  var counts = List<Int>()
  for number in 0..2.pow(start.size) {
    cells = picture(number, start.size)
    var flips = List<Int>()
    for column in 0..start.size {
      if cells[column] != start[column] { flips.push(column) }
    }

    if flips.all(column => locked[column] == '.') and run(rule, generations, cells) == target {
      counts.push(flips.size)
    }
  }

  counts.min()
}
