import ./dealer { deal }
import ./levels { is_of_level_by_search, last_level }
import ./model { bits, picture }
import ./rows { all_on }

fn expect_dealt_as_in_model(level: Level, target: Row) {
  Difficulty { automaton, locks, min_flips } = difficulty_of(level)
  cells = picture(target, automaton.width)
  var rng = random.new(target)
  match model.most_flips(automaton.rule, automaton.generations, locks, cells) {
    none => expect deal_with_target(level, target, edit rng) fails :unreachable
    some(flips) if flips < min_flips => {
      expect deal_with_target(level, target, edit rng) fails :too_easy
    }
    some(_) => {
      puzzle = deal_with_target(level, target, edit rng)
      expect puzzle.target == target and is_of_level_by_search(puzzle, level)
    }
  }
}

test "every target of the first levels is dealt or refused as the plain version says" {
  level = each(1..=3)
  for target in 0..=all_on(difficulty_of(level).automaton.width) {
    expect_dealt_as_in_model(level, target)
  }
}

test "a target is refused as too easy only if the plain version finds no locks for it" (row: u8) {
  level = each(5, 7)
  expect_dealt_as_in_model(level, difficulty_of(level).automaton.outcome(u16(row) << 1))
}

test "a target that was dealt can be named, whatever the seed" (dealt_from: u32, seed: u32) {
  var dealer_rng = random.new(dealt_from), rng = random.new(seed)
  for level in 1..=last_level {
    target = deal(level, edit dealer_rng).target
    puzzle = deal_with_target(level, target, edit rng)
    expect puzzle.target == target and is_of_level_by_search(puzzle, level)
  }
}

test "an empty target is dealt only where locks keep it from being solved already" {
  var rng = random.new(1)
  expect deal_with_target(1, 0, edit rng) fails :too_easy
  puzzle = deal_with_target(11, 0, edit rng)
  expect puzzle.opening != 0 and is_of_level_by_search(puzzle, 11)
}

test "the locks for a named target vary with the seed" {
  puzzles = List.filled_by(20, seed => {
    var rng = random.new(seed)
    deal_with_target(12, bits("#.#.#.#..##..#.."), edit rng)
  })

  expect Set.of(puzzles.map(puzzle => puzzle.locked)).size >= 10
}
