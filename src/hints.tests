import ./automaton { Automaton }
import ./model { bits, picture }

// Under this, "..#..", "#...#" and no other rows end in "#...#".
const rule_90 = Automaton { rule: 90, width: 5, generations: 2 }

test "a hint leads to the nearest solution, and not to the one that the puzzle was made from" {
  puzzle = Puzzle(rule_90, bits("..#.."), locked: 0)
  expect hint_for(puzzle, bits("#....")) == Hint { column: 4, flips_left: 1 }
  expect hint_for(puzzle, bits(".....")) == Hint { column: 2, flips_left: 1 }
  expect hint_for(puzzle, bits("#...#")) is none
}

test "a hint passes over a nearer row that a lock rules out" {
  puzzle = Puzzle(rule_90, bits("..#.."), locked: bits("....#"))
  expect hint_for(puzzle, bits("#....")) == Hint { column: 0, flips_left: 2 }
}

test "the search reaches the last row of the widest board" {
  // Rule 204 copies each row.
  puzzle = Puzzle(Automaton { rule: 204, width: 16, generations: 7 }, 0xffff, locked: 0)
  expect hint_for(puzzle, 0) == Hint { column: 0, flips_left: 16 }
  expect hint_for(puzzle, 0x7fff) == Hint { column: 15, flips_left: 1 }
}

test "hints win in as few flips as the plain version" (
  rule: u8,
  solution: u8,
  locked: u8,
  played: u8,
) {
  puzzle = Puzzle(Automaton { rule, width: 8, generations: 3 }, solution, locked)
  var row = puzzle.opening ^ u16(played & ~locked)
  fewest = model.fewest_flips(
    rule,
    3,
    picture(row, 8),
    picture(locked, 8),
    picture(puzzle.target, 8),
  ) else panic("the plain version found no solution")
  for flips_left in reverse 1..=fewest {
    hint = hint_for(puzzle, row) else panic("there was no hint")
    expect hint.flips_left == flips_left
    row = flipped(row, hint.column)
  }

  expect model.run(rule, 3, picture(row, 8)) == picture(puzzle.target, 8)
}
