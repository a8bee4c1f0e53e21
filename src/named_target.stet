// Reads a target that the player names as N:ROW, such as 3:11111101, and words its errors.
import ./app { App }
import ./levels { Level, difficulty_of, last_level }
import ./rows { Row, flipped, is_on, max_width }

data NamedTarget { level: Level, row: Row }

pub type Mistake =
  | no_colon
  | bad_level
  | bad_cell
  | wrong_length(Level)
  | unreachable(Level)
  | too_easy(Level)

pub fn Mistake.message(self) -> LogLine {
  match self {
    :no_colon => "--target needs a colon between N and ROW, as in 3:11111101"
    :bad_level => "--target needs a puzzle's number from 1 to {last_level} before the colon"
    :bad_cell => "--target needs a row of only 0s and 1s after the colon"
    :wrong_length(level) => {
      "--target needs {difficulty_of(level).automaton.width} cells for puzzle {level}"
    }
    :unreachable(level) => "--target can't be reached from any starting row in puzzle {level}"
    :too_easy(level) => {
      flips = difficulty_of(level).min_flips
      "--target is too easy for puzzle {level}, which must take at least {flips} flips"
    }
  }
}

// Returns a game that opens on the target that `text` names.
pub fn open(text: Str, seed: Int) -> App {
  NamedTarget { level, row } = parse(text)
  App.with_target(seed, level, row) catch misfit {
    fail match misfit {
      :unreachable => Mistake.unreachable(level)
      :too_easy => Mistake.too_easy(level)
    }
  }
}

fn parse(text: Str) -> NamedTarget {
  (digits, some(cells)) = text.cut(':') else fail Mistake.no_colon
  number = digits.parse_digits(10) else fail Mistake.bad_level
  level = Level.of(number) else fail Mistake.bad_level
  if not cells.bytes.all(cell => cell is '0' | '1') { fail Mistake.bad_cell }
  if cells.size != difficulty_of(level).automaton.width { fail Mistake.wrong_length(level) }

  NamedTarget { level, row: row_of(cells) }
}

fn row_of(cells: [u8]) -> Row {
  require cells.size <= max_width
  claim every column in 0..max_width {
    is_on(result, column) == (column < cells.size and cells[column] == '1')
  }

  var row: Row = 0
  for column, cell in cells {
    if cell == '1' { row = flipped(row, column) }
  }

  row
}
