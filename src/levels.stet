// The difficulty curve, and how a random puzzle is dealt for each level of it.
import random { Rng }
import ./automaton { Automaton, Generations, Rule }
import ./hints { nearest_solution }
import ./puzzle { Puzzle }
import ./rows { Row, Width, distance, flipped }

pub const last_level = 12
pub type Level = Int where 1 <= it <= last_level

pub data Difficulty { automaton: Automaton, locks: Size, min_flips: Size }

fn Difficulty.new(
  rule: Rule,
  width: Width,
  generations: Generations,
  locks: Size,
  min_flips: Size,
) -> Difficulty {
  Difficulty { automaton: Automaton { rule, width, generations }, locks, min_flips }
}

// Every rule here leaves an empty row empty, so all that appears grows from the starting row. The
// early rules give a target many solutions, and the late ones few.
pub table difficulty_of(level: Level) -> Difficulty {
  1  => Difficulty(rule: 50, width: 6, generations: 3, locks: 0, min_flips: 2)
  2  => Difficulty(rule: 126, width: 7, generations: 3, locks: 0, min_flips: 2)
  3  => Difficulty(rule: 110, width: 8, generations: 3, locks: 0, min_flips: 3)
  4  => Difficulty(rule: 90, width: 9, generations: 3, locks: 0, min_flips: 3)
  5  => Difficulty(rule: 18, width: 10, generations: 4, locks: 1, min_flips: 3)
  6  => Difficulty(rule: 60, width: 11, generations: 4, locks: 1, min_flips: 4)
  7  => Difficulty(rule: 54, width: 12, generations: 4, locks: 2, min_flips: 4)
  8  => Difficulty(rule: 146, width: 13, generations: 5, locks: 2, min_flips: 4)
  9  => Difficulty(rule: 122, width: 14, generations: 5, locks: 3, min_flips: 4)
  10 => Difficulty(rule: 182, width: 15, generations: 6, locks: 3, min_flips: 5)
  11 => Difficulty(rule: 22, width: 16, generations: 6, locks: 4, min_flips: 5)
  12 => Difficulty(rule: 30, width: 16, generations: 7, locks: 4, min_flips: 5)
}

pub fn deal(level: Level, edit rng: Rng) -> Puzzle {
  claim not result.is_reached_by(result.opening)
  claim every solution: Row {
    if result.is_solution(solution) {
      distance(result.opening, solution) >= difficulty_of(level).min_flips
    }
  }

  difficulty = difficulty_of(level)
  loop {
    puzzle = random_puzzle(difficulty, edit rng)
    shortest = distance(puzzle.opening, nearest_solution(puzzle, puzzle.opening))
    if shortest >= difficulty.min_flips { return puzzle }
  }
}

// The first levels have only a few targets, so a plain deal would often seem to do nothing.
pub fn deal_another(level: Level, current: Puzzle, edit rng: Rng) -> Puzzle {
  claim result.target != current.target

  loop {
    puzzle = deal(level, edit rng)
    if puzzle.target != current.target { return puzzle }
  }
}

fn random_puzzle(difficulty: Difficulty, edit rng: Rng) -> Puzzle {
  width = difficulty.automaton.width
  var locked: Row = 0
  for column in rng.sample(List.filled_by(width, at => at), difficulty.locks) {
    locked = flipped(locked, column)
  }

  Puzzle(difficulty.automaton, u16(rng.below(1 << width)), locked)
}
