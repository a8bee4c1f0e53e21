// A target for an automaton to reach, and the cells of the starting row that can't be changed.
import ./automaton { Automaton }
import ./rows { Column, Row, all_on, fits_in, is_on, max_width, row_count }

pub type Puzzle {
  pub readonly automaton: Automaton,
  pub readonly target: Row,
  pub readonly locked: Row,
  // The row that the player is given.
  pub readonly opening: Row,
}
  // Every puzzle can be solved without changing a locked cell.
  claim any row: Row { @is_solution(row) }
  // Only a locked cell can be on when a puzzle opens.
  claim (@opening & ~(@locked & all_on(@automaton.width))) == 0

// Makes a puzzle that `solution` solves. That row isn't kept, so nothing can favor it over another.
pub fn Puzzle.new(automaton: Automaton, solution: Row, locked: Row) -> Puzzle {
  row = solution & all_on(automaton.width)
  Puzzle { automaton, target: automaton.outcome(row), locked, opening: row & locked }
}

// Makes the puzzle that has these parts, if there is one. It looks for a solution to make sure.
pub fn Puzzle.restore(automaton: Automaton, target: Row, locked: Row, opening: Row) -> Puzzle? {
  claim never panics
  claim if result is some(puzzle) { puzzle.has_parts(automaton, target, locked, opening) }
  claim every puzzle: Puzzle {
    if puzzle.has_parts(automaton, target, locked, opening) { result == puzzle }
  }

  // The loop tries every row that such a puzzle allows.
  prove every puzzle: Puzzle, row: Row {
    if puzzle.has_parts(automaton, target, locked, opening) and puzzle.allows(row) {
      fits_in(row, automaton.width) and (row & locked) == opening
    }
  }

  for number in 0..row_count(automaton.width) {
    row = u16(number)
    if (row & locked) == opening and automaton.outcome(row) == target {
      return Puzzle(automaton, row, locked)
    }
  }

  none
}

spec fn Puzzle.has_parts(
  self,
  automaton: Automaton,
  target: Row,
  locked: Row,
  opening: Row,
) -> Bool {
  @automaton == automaton and @target == target and @locked == locked and @opening == opening
}

pub fn Puzzle.can_flip(self, column: Column) -> Bool {
  column < @automaton.width and not is_on(@locked, column)
}

// Returns whether flips can turn the opening row into this one.
pub fn Puzzle.allows(self, row: Row) -> Bool {
  claim result == every column in 0..max_width {
    @can_flip(column) or is_on(row, column) == is_on(@opening, column)
  }

  // No locked cell differs, whatever `can_flip` says.
  claim if result { (row & @locked) == (@opening & @locked) }

  ((row ^ @opening) & (@locked | ~all_on(@automaton.width))) == 0
}

pub fn Puzzle.is_reached_by(self, row: Row) -> Bool { @automaton.outcome(row) == @target }

pub fn Puzzle.is_solution(self, row: Row) -> Bool { @allows(row) and @is_reached_by(row) }

// Returns the columns in which the last generation differs from the target.
pub fn Puzzle.misses(self, row: Row) -> Row {
  claim (result == 0) == @is_reached_by(row)
  claim every column: Column {
    is_on(result, column) == (is_on(@automaton.outcome(row), column) != is_on(@target, column))
  }

  @automaton.outcome(row) ^ @target
}
