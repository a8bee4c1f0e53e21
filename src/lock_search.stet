// Searches for locks that make a named target a puzzle of its level.
import random { Rng }
import ./automaton { Automaton }
import ./levels { Difficulty, Level, difficulty_of, is_of_level, takes_at_least }
import ./puzzle { Puzzle }
import ./rows { Row, all_rows, distance, fits_in }

// Why no puzzle of a level has some target.
pub type Misfit = unreachable | too_easy

// Chooses locks that make `target` a puzzle of this level. Some targets are hard enough under only
// a few choices, so it tries them all, in a random order.
pub fn deal_with_target(level: Level, target: Row, edit rng: Rng) -> Puzzle {
  claim if succeeds { result.target == target and is_of_level(result, level) }
  claim if succeeds { not result.is_reached_by(result.opening) }

  // No target that the player could have met is refused.
  claim every met: Puzzle {
    if met.target == target and is_of_level(met, level) { succeeds }
  }

  difficulty = difficulty_of(level)
  solutions = shuffled(rows_that_reach(difficulty.automaton, target), edit rng)
  prove every met: Puzzle {
    if met.target == target and met.automaton == difficulty.automaton { not solutions.is_empty() }
  }

  if solutions.is_empty() { fail Misfit.unreachable }

  choices = shuffled(lock_choices(difficulty), edit rng)
  for at, locked in choices {
    invariant every met: Puzzle {
      if met.target == target and is_of_level(met, level) { not choices[..at].has(met.locked) }
    }

    if lock_cells(difficulty, target, solutions, locked) is some(puzzle) { return puzzle }
  }

  fail Misfit.too_easy
}

// Sets the locked cells as they are in one of the solutions, so that no solution is too near.
fn lock_cells(difficulty: Difficulty, target: Row, solutions: [Row], locked: Row) -> Puzzle? {
  proved require are_rows_that_reach(solutions, difficulty.automaton, target)
  claim if result is some(puzzle) {
    is_made_of(puzzle, difficulty.automaton, target, locked)
      and takes_at_least(puzzle, difficulty.min_flips)
  }

  claim every met: Puzzle {
    if is_made_of(met, difficulty.automaton, target, locked)
        and takes_at_least(met, difficulty.min_flips) {
      result is not none
    }
  } by {
    solutions_of(met, solutions)
  }

  for at, solution in solutions {
    invariant every earlier in solutions[..at] {
      not takes_at_least_among(solutions, earlier & locked, locked, difficulty.min_flips)
    }

    if takes_at_least_among(solutions, solution & locked, locked, difficulty.min_flips) {
      puzzle = Puzzle(difficulty.automaton, solution, locked)
      prove fits_in(solution, difficulty.automaton.width)
      proof solutions_of(puzzle, solutions)
      return puzzle
    }
  }

  none
}

// Works out `takes_at_least` for a puzzle that hasn't been made yet, from the rows that reach its
// target. Those that differ in a locked cell don't count.
fn takes_at_least_among(solutions: [Row], opening: Row, locked: Row, flips: Int) -> Bool {
  solutions.all(row => (row & locked) != opening or distance(opening, row) >= flips)
}

spec fn is_made_of(puzzle: Puzzle, automaton: Automaton, target: Row, locked: Row) -> Bool {
  puzzle.automaton == automaton and puzzle.target == target and puzzle.locked == locked
}

// A puzzle's solutions are the rows that reach its target and agree with its locked cells.
proof fn solutions_of(puzzle: Puzzle, rows: [Row]) {
  claim if are_rows_that_reach(rows, puzzle.automaton, puzzle.target) {
    every row: Row {
      puzzle.is_solution(row) == (rows.has(row) and (row & puzzle.locked) == puzzle.opening)
    }
  }

  claim if are_rows_that_reach(rows, puzzle.automaton, puzzle.target) {
    any row in rows { (row & puzzle.locked) == puzzle.opening }
  }
}

fn rows_that_reach(automaton: Automaton, target: Row) -> List<Row> {
  claim are_rows_that_reach(result, automaton, target)

  all_rows(automaton.width).filter(row => automaton.outcome(row) == target)
}

spec fn are_rows_that_reach(rows: [Row], automaton: Automaton, target: Row) -> Bool {
  every row: Row {
    rows.has(row) == (fits_in(row, automaton.width) and automaton.outcome(row) == target)
  }
}

fn lock_choices(difficulty: Difficulty) -> List<Row> {
  claim every locked: Row {
    result.has(locked)
      == (fits_in(locked, difficulty.automaton.width) and locked.count_ones() == difficulty.locks)
  }

  all_rows(difficulty.automaton.width).filter(locked => locked.count_ones() == difficulty.locks)
}

fn shuffled(take rows: List<Row>, edit rng: Rng) -> List<Row> {
  claim every row: Row { result.has(row) == (old rows).has(row) }

  rng.shuffle(edit rows)
  rows
}
