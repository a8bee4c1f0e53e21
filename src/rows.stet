// A row of cells, each on or off.

// Rows are short enough that a hint can try every one of them.
pub const max_width = 16

// Bit n is the cell in column n, counting from the left. A Row also serves as a set of columns.
pub type Row = u16
pub type Column = Int where 0 <= it < max_width
pub type Width = Int where 1 <= it <= max_width

pub fn is_on(row: Row, column: Column) -> Bool { ((row >> column) & 1) == 1 }

pub fn flipped(row: Row, column: Column) -> Row {
  claim every other in 0..max_width {
    (is_on(result, other) != is_on(row, other)) == (other == column)
  }

  row ^ (u16(1) << column)
}

pub fn all_on(width: Width) -> Row {
  claim every column in 0..max_width { is_on(result, column) == (column < width) }

  u16.max_value() >> (max_width - width)
}

pub spec fn fits_in(row: Row, width: Width) -> Bool { (row & ~all_on(width)) == 0 }

// The rows of a width are the numbers below this, so a search walks `0..row_count(width)`.
pub fn row_count(width: Width) -> Int {
  claim 0 < result <= 1 << max_width
  claim every row: Row { fits_in(row, width) == (row < result) }

  Int(all_on(width)) + 1
}

pub fn all_rows(width: Width) -> List<Row> {
  claim every row: Row { result.has(row) == fits_in(row, width) }

  List.filled_by(row_count(width), number => u16(number))
}

// Returns how many flips it takes to turn one row into the other.
pub fn distance(from: Row, to: Row) -> Int { (from ^ to).count_ones() }

// This pins `distance` down, so that claims about hints can rely on what it means.
pub proof fn distance_counts_flips(from: Row, to: Row, column: Column) {
  claim (distance(from, to) == 0) == (from == to)
  claim distance(flipped(from, column), to)
    == distance(from, to) + if is_on(from, column) == is_on(to, column) { 1 } else { -1 }
}
