// The difficulty curve, and how a random puzzle is dealt for each level of it.
import random { Rng }
import ./automaton { Automaton, Generations, Rule }
import ./hints { nearest_solution }
import ./puzzle { Puzzle }
import ./rows { Row, Width, all_on, all_rows, distance, fits_in, flipped, is_on }

pub const last_level = 12
pub type Level = Int where 1 <= it <= last_level

pub data Difficulty { automaton: Automaton, locks: Size, min_flips: Size }

fn Difficulty.new(
  rule: Rule,
  width: Width,
  generations: Generations,
  locks: Size,
  min_flips: Size,
) -> Difficulty {
  Difficulty { automaton: Automaton { rule, width, generations }, locks, min_flips }
}

// Every rule here leaves an empty row empty, so all that appears grows from the starting row. The
// early rules give a target many solutions, and the late ones few.
pub table difficulty_of(level: Level) -> Difficulty {
  1  => Difficulty(rule: 50, width: 6, generations: 3, locks: 0, min_flips: 2)
  2  => Difficulty(rule: 126, width: 7, generations: 3, locks: 0, min_flips: 2)
  3  => Difficulty(rule: 110, width: 8, generations: 3, locks: 0, min_flips: 3)
  4  => Difficulty(rule: 90, width: 9, generations: 3, locks: 0, min_flips: 3)
  5  => Difficulty(rule: 18, width: 10, generations: 4, locks: 1, min_flips: 3)
  6  => Difficulty(rule: 60, width: 11, generations: 4, locks: 1, min_flips: 4)
  7  => Difficulty(rule: 54, width: 12, generations: 4, locks: 2, min_flips: 4)
  8  => Difficulty(rule: 146, width: 13, generations: 5, locks: 2, min_flips: 4)
  9  => Difficulty(rule: 122, width: 14, generations: 5, locks: 3, min_flips: 4)
  10 => Difficulty(rule: 182, width: 15, generations: 6, locks: 3, min_flips: 5)
  11 => Difficulty(rule: 22, width: 16, generations: 6, locks: 4, min_flips: 5)
  12 => Difficulty(rule: 30, width: 16, generations: 7, locks: 4, min_flips: 5)
}

// The puzzle has the level's rule, size and locks, and takes at least the level's number of flips.
pub spec fn is_of_level(puzzle: Puzzle, level: Level) -> Bool {
  difficulty = difficulty_of(level)
  puzzle.automaton == difficulty.automaton
    and puzzle.locked.count_ones() == difficulty.locks
    and (puzzle.locked & ~all_on(difficulty.automaton.width)) == 0
    and every solution: Row {
      if puzzle.is_solution(solution) { distance(puzzle.opening, solution) >= difficulty.min_flips }
    }
}

// Tests a puzzle that didn't come from the dealer.
pub fn fits_level(puzzle: Puzzle, level: Level) -> Bool {
  claim never panics
  claim result == is_of_level(puzzle, level)

  difficulty = difficulty_of(level)
  puzzle.automaton == difficulty.automaton
    and puzzle.locked.count_ones() == difficulty.locks
    and (puzzle.locked & ~all_on(difficulty.automaton.width)) == 0
    and distance(puzzle.opening, nearest_solution(puzzle, puzzle.opening)) >= difficulty.min_flips
}

pub fn deal(level: Level, edit rng: Rng) -> Puzzle {
  claim is_of_level(result, level)
  claim not result.is_reached_by(result.opening)

  difficulty = difficulty_of(level)
  loop {
    puzzle = random_puzzle(difficulty, edit rng)
    shortest = distance(puzzle.opening, nearest_solution(puzzle, puzzle.opening))
    if shortest >= difficulty.min_flips { return puzzle }
  }
}

// The first levels have only a few targets, so a plain deal would often seem to do nothing.
pub fn deal_another(level: Level, current: Puzzle, edit rng: Rng) -> Puzzle {
  claim is_of_level(result, level)
  claim result.target != current.target

  loop {
    puzzle = deal(level, edit rng)
    if puzzle.target != current.target { return puzzle }
  }
}

// Why no puzzle of a level has some target.
pub type Misfit = unreachable | too_easy

// Chooses locks that make `target` a puzzle of this level. Some targets are hard enough under only
// a few choices, so it tries them all, in a random order.
pub fn deal_with_target(level: Level, target: Row, edit rng: Rng) -> Puzzle {
  claim if succeeds { result.target == target and is_of_level(result, level) }
  claim if succeeds { not result.is_reached_by(result.opening) }

  // No target that the player could have met is refused.
  claim every met: Puzzle {
    if met.target == target and is_of_level(met, level) { succeeds }
  }

  difficulty = difficulty_of(level)
  solutions = shuffled(rows_that_reach(difficulty.automaton, target), edit rng)
  prove every met: Puzzle {
    if met.target == target and met.automaton == difficulty.automaton { not solutions.is_empty() }
  }

  if solutions.is_empty() { fail Misfit.unreachable }

  choices = shuffled(lock_choices(difficulty), edit rng)
  for at, locked in choices {
    invariant every met: Puzzle {
      if met.target == target and is_of_level(met, level) { not choices[..at].has(met.locked) }
    }

    if lock_cells(difficulty, target, solutions, locked) is some(puzzle) { return puzzle }
  }

  fail Misfit.too_easy
}

// Sets the locked cells as they are in one of the solutions, so that no solution is too near.
fn lock_cells(difficulty: Difficulty, target: Row, solutions: [Row], locked: Row) -> Puzzle? {
  proved require are_rows_that_reach(solutions, difficulty.automaton, target)
  claim if result is some(puzzle) { is_hard_enough(puzzle, difficulty, target, locked) }
  claim every met: Puzzle {
    if is_hard_enough(met, difficulty, target, locked) { result is not none }
  } by {
    solutions_of(met, solutions)
  }

  for at, solution in solutions {
    invariant every earlier in solutions[..at] {
      not is_far_from_all(earlier & locked, locked, solutions, difficulty.min_flips)
    }

    if is_far_from_all(solution & locked, locked, solutions, difficulty.min_flips) {
      puzzle = Puzzle(difficulty.automaton, solution, locked)
      prove solutions.has(solution)
      prove (solution & all_on(difficulty.automaton.width)) == solution
      proof solutions_of(puzzle, solutions)
      return puzzle
    }
  }

  none
}

fn is_far_from_all(opening: Row, locked: Row, solutions: [Row], min_flips: Int) -> Bool {
  solutions.all(row => (row & locked) != opening or distance(opening, row) >= min_flips)
}

spec fn is_hard_enough(puzzle: Puzzle, difficulty: Difficulty, target: Row, locked: Row) -> Bool {
  puzzle.automaton == difficulty.automaton
    and puzzle.target == target
    and puzzle.locked == locked
    and every solution: Row {
      if puzzle.is_solution(solution) { distance(puzzle.opening, solution) >= difficulty.min_flips }
    }
}

// A puzzle's solutions are the rows that reach its target and agree with its locked cells.
proof fn solutions_of(puzzle: Puzzle, rows: [Row]) {
  claim if are_rows_that_reach(rows, puzzle.automaton, puzzle.target) {
    every row: Row {
      puzzle.is_solution(row) == (rows.has(row) and (row & puzzle.locked) == puzzle.opening)
    }
  }

  claim if are_rows_that_reach(rows, puzzle.automaton, puzzle.target) {
    any row in rows { (row & puzzle.locked) == puzzle.opening }
  }
}

fn rows_that_reach(automaton: Automaton, target: Row) -> List<Row> {
  claim are_rows_that_reach(result, automaton, target)

  all_rows(automaton.width).filter(row => automaton.outcome(row) == target)
}

spec fn are_rows_that_reach(rows: [Row], automaton: Automaton, target: Row) -> Bool {
  every row: Row {
    rows.has(row) == (fits_in(row, automaton.width) and automaton.outcome(row) == target)
  }
}

fn lock_choices(difficulty: Difficulty) -> List<Row> {
  claim every locked: Row {
    result.has(locked)
      == (fits_in(locked, difficulty.automaton.width) and locked.count_ones() == difficulty.locks)
  }

  all_rows(difficulty.automaton.width).filter(locked => locked.count_ones() == difficulty.locks)
}

fn shuffled(take rows: List<Row>, edit rng: Rng) -> List<Row> {
  claim every row: Row { result.has(row) == (old rows).has(row) }

  rng.shuffle(edit rows)
  rows
}

fn random_puzzle(difficulty: Difficulty, edit rng: Rng) -> Puzzle {
  require difficulty.locks <= difficulty.automaton.width
  claim result.automaton == difficulty.automaton
  claim result.locked.count_ones() == difficulty.locks
  claim (result.locked & ~all_on(difficulty.automaton.width)) == 0

  width = difficulty.automaton.width
  columns = rng.sample(List.filled_by(width, at => at), difficulty.locks)
  prove every column in columns { 0 <= column < width }

  var locked: Row = 0
  for at, column in columns {
    invariant locked.count_ones() == at and (locked & ~all_on(width)) == 0

    // A sample has no repeats, so no flip undoes an earlier one.
    invariant every later in at..columns.size { not is_on(locked, columns[later]) }

    locked = flipped(locked, column)
  }

  Puzzle(difficulty.automaton, u16(rng.below(1 << width)), locked)
}
