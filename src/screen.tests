// Reads a drawn board back as a player would, knowing nothing of how it was laid out.
import extra/tui { Frame, Style }
import ./model { Board, BoardRow }

data Glyph { char: Char, style: Style }
type Line = List<Glyph>

// A cell's characters run from `left` up to `right`.
data Cell { left: Int, right: Int, first: Glyph }
data WalledRow { line: Int, label: Text, cells: List<Cell> }

fn lines_of(frame: Frame) -> List<Line> {
  frame.runs().map(runs => {
    runs.flat_map(run => run.text.char_list().map(char => Glyph { char, style: run.style }))
  })
}

fn text_of(glyphs: [Glyph]) -> Text { glyphs.map(glyph => "{glyph.char}").join("") }

// A row is what's between two walls, and spaces divide its cells.
fn walled_rows(lines: [Line]) -> List<WalledRow> {
  var rows = List<WalledRow>()
  for at, line in lines {
    left_wall = line.find_where(glyph => glyph.char == '│') else continue
    right_wall = line.find_last_where(glyph => glyph.char == '│') else continue
    expect line[left_wall - 1].char == '·' and line[right_wall + 1].char == '·'

    var cells = List<Cell>()
    for x in left_wall + 1..right_wall {
      if line[x].char == ' ' { continue }
      if line[x - 1].char == ' ' { cells.push(Cell { left: x, right: x, first: line[x] }) }
      cells[cells.size - 1].right = x + 1
    }

    rows.push(WalledRow { line: at, label: text_of(line[..left_wall - 1]).trim(), cells })
  }

  rows
}

// A mark belongs to a column only if it lines up with that column's cell in every row.
fn column_at(rows: [WalledRow], x: Int) -> Int {
  for column in 0..rows[0].cells.size {
    if rows.all(row => row.cells[column].left <= x < row.cells[column].right) { return column }
  }

  panic("the mark at {x} doesn't line up with a column")
}

// Returns the columns that have `mark` somewhere in these lines.
fn marked(rows: [WalledRow], lines: [Line], mark: Char) -> Text {
  var columns = List<Int>()
  for line in lines {
    for x, glyph in line {
      if glyph.char == mark { columns.push(column_at(rows, x)) }
    }
  }

  model.cells_where(rows[0].cells.size, column => columns.has(column))
}

fn WalledRow.cells_where(self, holds: fn(Glyph) -> Bool) -> Text {
  model.cells_where(@cells.size, column => holds(@cells[column].first))
}

fn WalledRow.seen(self) -> BoardRow {
  BoardRow {
    label: @label,
    on: @cells_where(glyph => glyph.char is '█' | '▇' or glyph.style.reverse),
    red: @cells_where(glyph => glyph.style.color is :red),
    shaded: @cells_where(glyph => glyph.char == '░'),
    yellow: @cells_where(glyph => glyph.style.color is :yellow),
    rings: @cells_where(glyph => glyph.char == '○'),
  }
}

pub fn read_board(frame: Frame) -> Board {
  lines = lines_of(frame)
  rows = walled_rows(lines)
  [start, .., last_generation, target] = rows else panic("there's no board")
  expect lines.all(line => line.all(glyph => glyph.char != '×' or glyph.style.color is :red))
  Board {
    cursor: marked(rows, lines[..start.line], '▼'),
    locks: marked(rows, lines[start.line..start.line + 1], '#'),
    crosses: marked(rows, lines[last_generation.line + 1..target.line], '×'),
    rows: rows.map(row => row.seen()),
  }
}

// Returns the number over each column, or "" where there's none.
pub fn read_numbers(frame: Frame) -> List<Text> {
  lines = lines_of(frame)
  rows = walled_rows(lines)
  var numbers = List.filled(rows[0].cells.size, Text()), column = 0
  for x, glyph in lines[0] {
    if not glyph.char.is_digit() { continue }
    if not lines[0][x - 1].char.is_digit() { column = column_at(rows, x) }
    numbers[column].push_char(glyph.char)
  }

  numbers
}

fn panel_left(lines: [Line]) -> Int {
  lines[1].find_where(glyph => glyph.char == '╭') else panic("there's no panel")
}

// Returns the part of a whole screen that's below the header and left of the chart's panel.
pub fn board_area(whole: Frame) -> Frame {
  var area = Frame.new((panel_left(lines_of(whole)), whole.rows - 3))
  for at, runs in whole.runs() { area.put_row(0, at - 1, runs) }
  area
}

// Returns a whole screen's status line, which is above the help.
pub fn read_status(whole: Frame) -> Text {
  text = whole.text()
  [.., status, _] = text.lines() else panic("the screen is too short")
  status.trim_end()
}

// Returns the cells that are highlighted in a whole screen's chart: three above, and one below.
pub fn read_highlight(whole: Frame) -> Text {
  lines = lines_of(whole)
  left = panel_left(lines)
  cells = lines[1..whole.rows - 2].flat_map(line => {
    line[left..].filter(glyph => glyph.style.reverse and glyph.char != ' ')
  })

  model.cells_where(cells.size, at => cells[at].char == '■')
}
