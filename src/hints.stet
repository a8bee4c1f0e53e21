// Finds the player's nearest solution, and a flip that leads toward it.
import ./puzzle { Puzzle }
import ./rows { Column, Row, distance, fits_in, flipped, is_on, row_count }

// `flips_left` includes the flip in `column`.
pub data Hint { column: Column, flips_left: Int }

// Tries every row of the puzzle's width, since a rule can't be run backward.
pub fn nearest_solution(puzzle: Puzzle, row: Row) -> Row {
  claim puzzle.is_solution(result)
  claim every other: Row {
    if puzzle.is_solution(other) { distance(row, result) <= distance(row, other) }
  }

  // No wider row is a solution.
  prove every other: Row {
    if puzzle.is_solution(other) { fits_in(other, puzzle.automaton.width) }
  }

  var nearest: Row? = none
  for number in 0..row_count(puzzle.automaton.width) {
    invariant if nearest is some(best) { puzzle.is_solution(best) }
    invariant every other: Row {
      if other < number and puzzle.is_solution(other) {
        nearest is some(best) and distance(row, best) <= distance(row, other)
      }
    }

    candidate = u16(number)
    if nearest is some(best) and distance(row, best) <= distance(row, candidate) { continue }
    if puzzle.is_solution(candidate) { nearest = candidate }
  }

  nearest else panic("every puzzle has a solution")
}

pub fn hint_for(puzzle: Puzzle, row: Row) -> Hint? {
  require puzzle.allows(row)
  claim never panics
  claim terminates

  // Only a player who has won gets no hint.
  claim (result is none) == puzzle.is_reached_by(row)

  // No solution is nearer than the hint says, and after its flip, one is a step nearer than that.
  claim if result is some(hint) {
    every solution: Row {
      if puzzle.is_solution(solution) { distance(row, solution) >= hint.flips_left }
    }
  }

  claim if result is some(hint) {
    any solution: Row {
      puzzle.is_solution(solution)
        and distance(flipped(row, hint.column), solution) == hint.flips_left - 1
    }
  }

  // The hint names the leftmost cell that differs from one of the nearest solutions.
  claim if result is some(hint) {
    any solution: Row {
      puzzle.is_solution(solution)
        and distance(row, solution) == hint.flips_left
        and is_on(row, hint.column) != is_on(solution, hint.column)
        and every column in 0..hint.column { is_on(row, column) == is_on(solution, column) }
    }
  }

  // Nobody is told to make a flip that would be refused.
  claim if result is some(hint) { puzzle.can_flip(hint.column) }

  // A player who is one flip from winning is never sent the long way around.
  claim every column: Column {
    if result is some(hint) and puzzle.is_solution(flipped(row, column)) {
      puzzle.is_reached_by(flipped(row, hint.column))
    }
  }

  nearest = nearest_solution(puzzle, row)
  if nearest == row { return none }

  first_wrong = (row ^ nearest).trailing_zeros()
  prove every column: Column { distance(row, flipped(row, column)) == 1 }
  prove if distance(row, nearest) <= 1 { flipped(row, first_wrong) == nearest }
  Hint { column: first_wrong, flips_left: distance(row, nearest) }
}
