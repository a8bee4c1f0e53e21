import ./levels { last_level }
import ./rows { all_on }

test "every level deals a puzzle of its own size, with its locks on the board" (seed: u32) {
  var rng = random.new(seed)
  for level in 1..=last_level {
    difficulty = difficulty_of(level)
    puzzle = deal(level, edit rng)
    expect puzzle.automaton == difficulty.automaton
    expect puzzle.locked.count_ones() == difficulty.locks
    expect puzzle.locked.bit_width() <= difficulty.automaton.width
    expect puzzle.misses(puzzle.opening) != 0
  }
}

// With only one, `deal_another` would never return.
test "a level has a variety of targets" {
  level = each(1..=last_level)
  var rng = random.new(1), targets = Set<Row>()
  for _ in 0..20 { _ = targets.add(deal(level, edit rng).target) }
  expect targets.size >= 4
}

test "a level's puzzles call for flips across its whole width" {
  level = each(1..=last_level)
  var rng = random.new(1), flips: Row = 0
  for _ in 0..100 {
    puzzle = deal(level, edit rng)
    flips |= puzzle.opening ^ nearest_solution(puzzle, puzzle.opening)
  }

  expect flips == all_on(difficulty_of(level).automaton.width)
}

test "a level's locks fall in various places, on cells that are on and on cells that are off" {
  level = each(5..=last_level)
  var rng = random.new(1)
  puzzles = List.filled_by(20, _ => deal(level, edit rng))
  expect Set.of(puzzles.map(puzzle => puzzle.locked)).size >= 4
  expect puzzles.any(puzzle => puzzle.opening != 0)
  expect puzzles.any(puzzle => puzzle.opening != puzzle.locked)
}
