// Deals a random puzzle of a level.
import random { Rng }
import ./hints { nearest_solution }
import ./levels { Difficulty, Level, difficulty_of, is_of_level }
import ./puzzle { Puzzle }
import ./rows { Row, distance, fits_in, flipped, is_on }

pub fn deal(level: Level, edit rng: Rng) -> Puzzle {
  claim is_of_level(result, level)
  claim not result.is_reached_by(result.opening)

  difficulty = difficulty_of(level)
  loop {
    puzzle = random_puzzle(difficulty, edit rng)
    shortest = distance(puzzle.opening, nearest_solution(puzzle, puzzle.opening))
    if shortest >= difficulty.min_flips { return puzzle }
  }
}

// The first levels have only a few targets, so a plain deal would often seem to do nothing.
pub fn deal_another(level: Level, current: Puzzle, edit rng: Rng) -> Puzzle {
  claim is_of_level(result, level)
  claim result.target != current.target

  loop {
    puzzle = deal(level, edit rng)
    if puzzle.target != current.target { return puzzle }
  }
}

fn random_puzzle(difficulty: Difficulty, edit rng: Rng) -> Puzzle {
  require difficulty.locks <= difficulty.automaton.width
  claim result.automaton == difficulty.automaton
  claim result.locked.count_ones() == difficulty.locks
  claim fits_in(result.locked, difficulty.automaton.width)

  width = difficulty.automaton.width
  columns = rng.sample(List.filled_by(width, at => at), difficulty.locks)

  var locked: Row = 0
  for at, column in columns {
    invariant locked.count_ones() == at and fits_in(locked, width)

    // A sample has no repeats, so no flip undoes an earlier one.
    invariant every later in at..columns.size { not is_on(locked, columns[later]) }

    locked = flipped(locked, column)
  }

  Puzzle(difficulty.automaton, u16(rng.below(1 << width)), locked)
}
