// The difficulty curve, and how a random puzzle is dealt for each level of it.
import random { Rng }
import ./automaton { Automaton, Generations, Rule }
import ./hints { nearest_solution }
import ./puzzle { Puzzle }
import ./rows { Row, Width, all_on, distance, flipped, is_on, rows_where }

pub const last_level = 12
pub type Level = Int where 1 <= it <= last_level

pub data Difficulty { automaton: Automaton, locks: Size, min_flips: Size }

fn Difficulty.new(
  rule: Rule,
  width: Width,
  generations: Generations,
  locks: Size,
  min_flips: Size,
) -> Difficulty {
  Difficulty { automaton: Automaton { rule, width, generations }, locks, min_flips }
}

// Every rule here leaves an empty row empty, so all that appears grows from the starting row. The
// early rules give a target many solutions, and the late ones few.
pub table difficulty_of(level: Level) -> Difficulty {
  1  => Difficulty(rule: 50, width: 6, generations: 3, locks: 0, min_flips: 2)
  2  => Difficulty(rule: 126, width: 7, generations: 3, locks: 0, min_flips: 2)
  3  => Difficulty(rule: 110, width: 8, generations: 3, locks: 0, min_flips: 3)
  4  => Difficulty(rule: 90, width: 9, generations: 3, locks: 0, min_flips: 3)
  5  => Difficulty(rule: 18, width: 10, generations: 4, locks: 1, min_flips: 3)
  6  => Difficulty(rule: 60, width: 11, generations: 4, locks: 1, min_flips: 4)
  7  => Difficulty(rule: 54, width: 12, generations: 4, locks: 2, min_flips: 4)
  8  => Difficulty(rule: 146, width: 13, generations: 5, locks: 2, min_flips: 4)
  9  => Difficulty(rule: 122, width: 14, generations: 5, locks: 3, min_flips: 4)
  10 => Difficulty(rule: 182, width: 15, generations: 6, locks: 3, min_flips: 5)
  11 => Difficulty(rule: 22, width: 16, generations: 6, locks: 4, min_flips: 5)
  12 => Difficulty(rule: 30, width: 16, generations: 7, locks: 4, min_flips: 5)
}

// The puzzle has the level's rule, size and locks, and takes at least the level's number of flips.
pub spec fn is_of_level(puzzle: Puzzle, level: Level) -> Bool {
  difficulty = difficulty_of(level)
  puzzle.automaton == difficulty.automaton
    and puzzle.locked.count_ones() == difficulty.locks
    and (puzzle.locked & ~all_on(difficulty.automaton.width)) == 0
    and every solution: Row {
      if puzzle.is_solution(solution) { distance(puzzle.opening, solution) >= difficulty.min_flips }
    }
}

// Tests a puzzle that didn't come from the dealer.
pub fn fits_level(puzzle: Puzzle, level: Level) -> Bool {
  claim never panics
  claim result == is_of_level(puzzle, level)

  difficulty = difficulty_of(level)
  puzzle.automaton == difficulty.automaton
    and puzzle.locked.count_ones() == difficulty.locks
    and (puzzle.locked & ~all_on(difficulty.automaton.width)) == 0
    and distance(puzzle.opening, nearest_solution(puzzle, puzzle.opening)) >= difficulty.min_flips
}

pub fn deal(level: Level, edit rng: Rng) -> Puzzle {
  claim is_of_level(result, level)
  claim not result.is_reached_by(result.opening)

  difficulty = difficulty_of(level)
  loop {
    puzzle = random_puzzle(difficulty, edit rng)
    shortest = distance(puzzle.opening, nearest_solution(puzzle, puzzle.opening))
    if shortest >= difficulty.min_flips { return puzzle }
  }
}

// The first levels have only a few targets, so a plain deal would often seem to do nothing.
pub fn deal_another(level: Level, current: Puzzle, edit rng: Rng) -> Puzzle {
  claim is_of_level(result, level)
  claim result.target != current.target

  loop {
    puzzle = deal(level, edit rng)
    if puzzle.target != current.target { return puzzle }
  }
}

// Why no puzzle of a level has some target.
pub type Misfit = unreachable | too_easy

// Chooses locks that make `target` a puzzle of this level. Some targets are hard enough under only
// a few choices, so it tries them all, in a random order.
pub fn deal_with_target(level: Level, target: Row, edit rng: Rng) -> Puzzle {
  Difficulty { automaton, locks, min_flips } = difficulty_of(level)
  var solutions = rows_where(automaton.width, row => automaton.outcome(row) == target)
  if solutions.is_empty() { fail Misfit.unreachable }

  var lock_choices = rows_where(automaton.width, locked => locked.count_ones() == locks)
  rng.shuffle(edit solutions)
  rng.shuffle(edit lock_choices)
  for locked in lock_choices {
    for solution in solutions {
      opening = solution & locked
      is_hard_enough =
        solutions.all(other => (other & locked) != opening or distance(opening, other) >= min_flips)
      if is_hard_enough { return Puzzle(automaton, solution, locked) }
    }
  }

  fail Misfit.too_easy
}

fn random_puzzle(difficulty: Difficulty, edit rng: Rng) -> Puzzle {
  require difficulty.locks <= difficulty.automaton.width
  claim result.automaton == difficulty.automaton
  claim result.locked.count_ones() == difficulty.locks
  claim (result.locked & ~all_on(difficulty.automaton.width)) == 0

  width = difficulty.automaton.width
  columns = rng.sample(List.filled_by(width, at => at), difficulty.locks)
  prove every column in columns { 0 <= column < width }

  var locked: Row = 0
  for at, column in columns {
    invariant locked.count_ones() == at and (locked & ~all_on(width)) == 0

    // A sample has no repeats, so no flip undoes an earlier one.
    invariant every later in at..columns.size { not is_on(locked, columns[later]) }

    locked = flipped(locked, column)
  }

  Puzzle(difficulty.automaton, u16(rng.below(1 << width)), locked)
}
