// Elementary cellular automata, in which a cell's next state depends on itself and its two
// neighbors. The cells beyond both edges are always off.
import ./rows { Row, Width, all_on, is_on, max_width }

// A rule's Wolfram number, which has a bit for each neighborhood.
pub type Rule = u8

pub data Neighborhood { left: Bool, center: Bool, right: Bool }

pub fn neighborhood_at(row: Row, width: Width, column: Int) -> Neighborhood {
  require 0 <= column < width

  Neighborhood {
    left: column > 0 and is_on(row, column - 1),
    center: is_on(row, column),
    right: column + 1 < width and is_on(row, column + 1),
  }
}

// Returns whether the cell below this neighborhood is on. The chart is drawn from this.
pub fn turns_on(rule: Rule, above: Neighborhood) -> Bool {
  ((rule >> (4 * Int(above.left) + 2 * Int(above.center) + Int(above.right))) & 1) == 1
}

// Works on all the cells at once, since a hint runs this on every possible row.
pub fn next_generation(rule: Rule, width: Width, row: Row) -> Row {
  claim every column in 0..max_width {
    is_on(result, column)
      == (column < width and turns_on(rule, neighborhood_at(row, width, column)))
  }

  centers = row & all_on(width)
  lefts = centers <<% 1
  rights = centers >> 1
  var next: Row = 0
  for pattern in 0..8 {
    if ((rule >> pattern) & 1) == 1 {
      next |= cells_that_are(lefts, (pattern & 4) != 0)
        & cells_that_are(centers, (pattern & 2) != 0)
        & cells_that_are(rights, (pattern & 1) != 0)
    }
  }

  next & all_on(width)
}

fn cells_that_are(row: Row, on: Bool) -> Row {
  if on { row } else { ~row }
}

pub type Generations = Int where it >= 1
pub data Automaton { rule: Rule, width: Width, generations: Generations }

// Returns the row that's `steps` generations below `start`.
pub fn Automaton.generation(self, start: Row, steps: Int) -> Row {
  require steps >= 0
  claim result == stepped(@rule, @width, start, steps)

  var row = start
  for done in 0..steps {
    invariant row == stepped(@rule, @width, start, done)

    row = next_generation(@rule, @width, row)
  }

  row
}

pub fn Automaton.outcome(self, start: Row) -> Row {
  claim result == stepped(@rule, @width, start, @generations)

  @generation(start, @generations)
}

spec fn stepped(rule: Rule, width: Width, start: Row, steps: Int) -> Row {
  if steps <= 0 { return start }
  next_generation(rule, width, stepped(rule, width, start, steps - 1))
}
