import ./model { bits, picture }

// Under rule 90, "#.#.#" dies out at once, so flipping those cells never changes the outcome.
const rule_90 = Automaton { rule: 90, width: 5, generations: 2 }

test "a row that the puzzle wasn't made from can solve it" {
  puzzle = Puzzle(rule_90, bits("..#.."), locked: 0)
  expect puzzle.target == bits("#...#")
  expect puzzle.is_solution(bits("..#..")) and puzzle.is_solution(bits("#...#"))
  expect not puzzle.is_solution(bits(".#..."))
}

test "a row that changes a locked cell isn't a solution" {
  puzzle = Puzzle(rule_90, bits("..#.."), locked: bits(".##.."))
  expect puzzle.opening == bits("..#..")
  expect puzzle.is_reached_by(bits("#...#")) and not puzzle.is_solution(bits("#...#"))
}

test "a cell misses by being on or by being off" {
  expect Puzzle(rule_90, bits("..#.."), locked: 0).misses(bits(".#...")) == bits("#..##")
}

test "the target is where the plain version takes the solution" (rule: u8, row: Row, locked: Row) {
  puzzle = Puzzle(Automaton { rule, width: 16, generations: 7 }, row, locked)
  expect puzzle.target == bits(model.run(rule, 7, picture(row, 16))) and puzzle.is_solution(row)
}

test "a puzzle is restored from its parts just if the plain version can solve it" (
  rule: u8,
  target: u8,
  locked: u8,
  row: u8,
) {
  opening = row & locked
  restored = Puzzle.restore(Automaton { rule, width: 8, generations: 2 }, target, locked, opening)
  flips = model.fewest_flips(rule, 2, picture(opening, 8), picture(locked, 8), picture(target, 8))
  expect (restored is none) == (flips is none)
  if restored is some(puzzle) {
    expect puzzle.target == target and puzzle.locked == locked and puzzle.opening == opening
  }
}

test "a puzzle isn't restored with an unlocked cell on, or a target that's off the board" {
  expect Puzzle.restore(rule_90, bits("#...#"), locked: 0, opening: 0) is not none
  expect Puzzle.restore(rule_90, bits("#...#"), locked: 0, opening: bits("..#..")) is none
  expect Puzzle.restore(rule_90, bits("#...##"), locked: 0, opening: 0) is none
}
