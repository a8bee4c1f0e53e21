import ./model { bits, picture }

// The claims take these numbers from the table, so they'd hold whatever it said.
test "the first and last levels are as README.md and NOTES.md describe them" {
  first = difficulty_of(1)
  expect first.automaton.width == 6 and first.automaton.generations == 3 and first.min_flips == 2
  last = difficulty_of(12)
  expect last.automaton.width == 16 and last.automaton.generations == 7 and last.min_flips == 5
  expect first.locks == 0 and last.locks == 4
}

test "each level is larger than the one before, and easier in no way" {
  level = each(2..=last_level)
  before = difficulty_of(level - 1)
  after = difficulty_of(level)
  added_width = after.automaton.width - before.automaton.width
  added_generations = after.automaton.generations - before.automaton.generations
  expect added_width >= 0 and added_generations >= 0 and added_width + added_generations > 0
  expect after.locks >= before.locks and after.min_flips >= before.min_flips
}

test "every level deals a puzzle of its own size, with its locks on the board" (seed: u32) {
  var rng = random.new(seed)
  for level in 1..=last_level {
    difficulty = difficulty_of(level)
    puzzle = deal(level, edit rng)
    expect puzzle.automaton == difficulty.automaton
    expect puzzle.locked.count_ones() == difficulty.locks
    expect puzzle.locked.bit_width() <= difficulty.automaton.width
    expect puzzle.misses(puzzle.opening) != 0
  }
}

// With only one, `deal_another` would never return.
test "a level has a variety of targets" {
  level = each(1..=last_level)
  var rng = random.new(1), targets = Set<Row>()
  for _ in 0..20 { _ = targets.add(deal(level, edit rng).target) }
  expect targets.size >= 4
}

test "a level's puzzles call for flips across its whole width" {
  level = each(1..=last_level)
  var rng = random.new(1), flips: Row = 0
  for _ in 0..100 {
    puzzle = deal(level, edit rng)
    flips |= puzzle.opening ^ nearest_solution(puzzle, puzzle.opening)
  }

  expect flips == all_on(difficulty_of(level).automaton.width)
}

test "a level's locks fall in various places, on cells that are on and on cells that are off" {
  level = each(5..=last_level)
  var rng = random.new(1)
  puzzles = List.filled_by(20, _ => deal(level, edit rng))
  expect Set.of(puzzles.map(puzzle => puzzle.locked)).size >= 4
  expect puzzles.any(puzzle => puzzle.opening != 0)
  expect puzzles.any(puzzle => puzzle.opening != puzzle.locked)
}

test "a dealt puzzle fits its own level, and no other" {
  level = each(1..=last_level)
  var rng = random.new(1)
  puzzle = deal(level, edit rng)
  for other in 1..=last_level { expect fits_level(puzzle, other) == (other == level) }
}

test "a puzzle doesn't fit if it's too easy, or its locks are too few, too many or off the board" {
  var rng = random.new(1)
  dealt = deal(5, edit rng)
  solution = nearest_solution(dealt, dealt.opening)
  expect fits_level(Puzzle(dealt.automaton, solution, dealt.locked), 5)
  expect not fits_level(Puzzle(dealt.automaton, solution, locked: each(0, 0b11, 1 << 10)), 5)
  expect not fits_level(Puzzle(dealt.automaton, each(0, 0b11), dealt.locked), 5)
}

fn expect_dealt_as_in_model(level: Level, target: Row) {
  Difficulty { automaton, locks, min_flips } = difficulty_of(level)
  cells = picture(target, automaton.width)
  var rng = random.new(target)
  match model.most_flips(automaton.rule, automaton.generations, locks, cells) {
    none => expect deal_with_target(level, target, edit rng) fails :unreachable
    some(flips) if flips < min_flips => {
      expect deal_with_target(level, target, edit rng) fails :too_easy
    }
    some(_) => {
      puzzle = deal_with_target(level, target, edit rng)
      expect puzzle.target == target and fits_level(puzzle, level)
    }
  }
}

test "every target of the first levels is dealt or refused as the plain version says" {
  level = each(1..=3)
  for target in 0..=all_on(difficulty_of(level).automaton.width) {
    expect_dealt_as_in_model(level, target)
  }
}

test "a target is refused as too easy only if the plain version finds no locks for it" (row: u8) {
  level = each(5, 7)
  expect_dealt_as_in_model(level, difficulty_of(level).automaton.outcome(u16(row) << 1))
}

test "a target that was dealt can be named, whatever the seed" (dealt_from: u32, seed: u32) {
  var dealer = random.new(dealt_from), rng = random.new(seed)
  for level in 1..=last_level {
    target = deal(level, edit dealer).target
    puzzle = deal_with_target(level, target, edit rng)
    expect puzzle.target == target and fits_level(puzzle, level)
  }
}

test "an empty target is dealt only where locks keep it from being solved already" {
  var rng = random.new(1)
  expect deal_with_target(1, 0, edit rng) fails :too_easy
  puzzle = deal_with_target(11, 0, edit rng)
  expect puzzle.opening != 0 and fits_level(puzzle, 11)
}

test "the locks for a named target vary with the seed" {
  puzzles = List.filled_by(20, seed => {
    var rng = random.new(seed)
    deal_with_target(12, bits("#.#.#.#..##..#.."), edit rng)
  })

  expect Set.of(puzzles.map(puzzle => puzzle.locked)).size >= 10
}
