// The difficulty curve, and what it means for a puzzle to be of one of its levels.
import ./automaton { Automaton, Generations, Rule }
import ./hints { nearest_solution }
import ./puzzle { Puzzle }
import ./rows { Row, Width, all_on, distance, fits_in }

pub const last_level = 12
pub type Level = Int where 1 <= it <= last_level

pub data Difficulty { automaton: Automaton, locks: Size, min_flips: Size }

fn Difficulty.new(
  rule: Rule,
  width: Width,
  generations: Generations,
  locks: Size,
  min_flips: Size,
) -> Difficulty {
  Difficulty { automaton: Automaton { rule, width, generations }, locks, min_flips }
}

// Every rule here leaves an empty row empty, so all that appears grows from the starting row. The
// early rules give a target many solutions, and the late ones few.
pub table difficulty_of(level: Level) -> Difficulty {
  1  => Difficulty(rule: 50, width: 6, generations: 3, locks: 0, min_flips: 2)
  2  => Difficulty(rule: 126, width: 7, generations: 3, locks: 0, min_flips: 2)
  3  => Difficulty(rule: 110, width: 8, generations: 3, locks: 0, min_flips: 3)
  4  => Difficulty(rule: 90, width: 9, generations: 3, locks: 0, min_flips: 3)
  5  => Difficulty(rule: 18, width: 10, generations: 4, locks: 1, min_flips: 3)
  6  => Difficulty(rule: 60, width: 11, generations: 4, locks: 1, min_flips: 4)
  7  => Difficulty(rule: 54, width: 12, generations: 4, locks: 2, min_flips: 4)
  8  => Difficulty(rule: 146, width: 13, generations: 5, locks: 2, min_flips: 4)
  9  => Difficulty(rule: 122, width: 14, generations: 5, locks: 3, min_flips: 4)
  10 => Difficulty(rule: 182, width: 15, generations: 6, locks: 3, min_flips: 5)
  11 => Difficulty(rule: 22, width: 16, generations: 6, locks: 4, min_flips: 5)
  12 => Difficulty(rule: 30, width: 16, generations: 7, locks: 4, min_flips: 5)
}

// The puzzle has the level's rule, size and locks, and takes at least the level's number of flips.
pub spec fn is_of_level(puzzle: Puzzle, level: Level) -> Bool {
  difficulty = difficulty_of(level)
  puzzle.automaton == difficulty.automaton
    and puzzle.locked.count_ones() == difficulty.locks
    and fits_in(puzzle.locked, difficulty.automaton.width)
    and takes_at_least(puzzle, difficulty.min_flips)
}

// No solution is fewer than this many flips from the opening row.
pub spec fn takes_at_least(puzzle: Puzzle, flips: Int) -> Bool {
  every solution: Row {
    if puzzle.is_solution(solution) { distance(puzzle.opening, solution) >= flips }
  }
}

// Works out `is_of_level` as the program runs, for a puzzle that didn't come from the dealer. The
// two are written out separately, so that the claim can catch a slip in either.
pub fn is_of_level_by_search(puzzle: Puzzle, level: Level) -> Bool {
  claim never panics
  claim result == is_of_level(puzzle, level)

  difficulty = difficulty_of(level)
  puzzle.automaton == difficulty.automaton
    and puzzle.locked.count_ones() == difficulty.locks
    and (puzzle.locked & ~all_on(difficulty.automaton.width)) == 0
    and distance(puzzle.opening, nearest_solution(puzzle, puzzle.opening)) >= difficulty.min_flips
}
