// Reads a target that the player names as N:ROW, such as 3:11111101.
import ./levels { Level, difficulty_of }
import ./rows { Row, flipped, is_on, max_width }

pub data NamedTarget { level: Level, row: Row }

pub type Mistake = no_colon | bad_level | bad_cell | wrong_length(Level)

pub fn parse(text: Str) -> NamedTarget {
  (digits, some(cells)) = text.cut(':') else fail Mistake.no_colon
  number = digits.parse_digits(10) else fail Mistake.bad_level
  level = Level.of(number) else fail Mistake.bad_level
  if not cells.bytes.all(cell => cell is '0' | '1') { fail Mistake.bad_cell }
  if cells.size != difficulty_of(level).automaton.width { fail Mistake.wrong_length(level) }

  NamedTarget { level, row: row_of(cells) }
}

fn row_of(cells: [u8]) -> Row {
  require cells.size <= max_width
  claim every column in 0..max_width {
    is_on(result, column) == (column < cells.size and cells[column] == '1')
  }

  var row: Row = 0
  for column, cell in cells {
    if cell == '1' { row = flipped(row, column) }
  }

  row
}
