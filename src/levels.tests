import random
import ./dealer { deal }

// The claims take these numbers from the table, so they'd hold whatever it said.
test "the first and last levels are as README.md and NOTES.md describe them" {
  first = difficulty_of(1)
  expect first.automaton.width == 6 and first.automaton.generations == 3 and first.min_flips == 2
  last = difficulty_of(12)
  expect last.automaton.width == 16 and last.automaton.generations == 7 and last.min_flips == 5
  expect first.locks == 0 and last.locks == 4
}

test "each level is larger than the one before, and easier in no way" {
  level = each(2..=last_level)
  before = difficulty_of(level - 1)
  after = difficulty_of(level)
  added_width = after.automaton.width - before.automaton.width
  added_generations = after.automaton.generations - before.automaton.generations
  expect added_width >= 0 and added_generations >= 0 and added_width + added_generations > 0
  expect after.locks >= before.locks and after.min_flips >= before.min_flips
}

test "a dealt puzzle fits its own level, and no other" {
  level = each(1..=last_level)
  var rng = random.new(1)
  puzzle = deal(level, edit rng)
  for other in 1..=last_level {
    expect is_of_level_by_search(puzzle, other) == (other == level)
  }
}

test "a puzzle doesn't fit if it's too easy, or its locks are too few, too many or off the board" {
  var rng = random.new(1)
  dealt = deal(5, edit rng)
  solution = nearest_solution(dealt, dealt.opening)
  expect is_of_level_by_search(Puzzle(dealt.automaton, solution, dealt.locked), 5)
  expect not is_of_level_by_search(
    Puzzle(dealt.automaton, solution, locked: each(0, 0b11, 1 << 10)),
    5,
  )
  expect not is_of_level_by_search(Puzzle(dealt.automaton, each(0, 0b11), dealt.locked), 5)
}
