import ./rows { flipped }

test "there has to be one puzzle for each level, in order" {
  saved = App(7).saved()
  expect App.restore(saved) is not none

  var too_few = copy saved, too_many = copy saved, swapped = copy saved
  _ = too_few.games.pop()
  too_many.games.push(saved.games[11])
  swapped.games.swap(10, 11)
  expect App.restore(each(too_few, too_many, swapped)) is none
}

test "a puzzle that's too easy for its level isn't restored" {
  var saved = App(7).saved()
  automaton = difficulty_of(1).automaton
  saved.games[0] = Game(Puzzle(automaton, 0b1, locked: 0)).saved()
  expect Game.restore(automaton, saved.games[0]) is not none and App.restore(saved) is none
}

test "a puzzle that has lost a lock isn't restored" {
  var saved = App(7).saved()
  edit last = saved.games[11]
  last.locked = flipped(last.locked, last.locked.trailing_zeros())
  last.opening &= last.locked
  (last.row, last.previous_row) = (last.opening, last.opening)
  expect Game.restore(difficulty_of(12).automaton, saved.games[11]) is not none
  expect App.restore(saved) is none
}

test "a seed deals the puzzles that it always has" {
  puzzles = App(8).games.map(game => game.puzzle)
  expect puzzles.map(puzzle => puzzle.target)
    == [25, 103, 247, 185, 64, 458, 2126, 3418, 8985, 23534, 16320, 39573]
  expect puzzles.map(puzzle => puzzle.locked)
    == [0, 0, 0, 0, 4, 64, 516, 4128, 100, 1104, 4481, 17432]
  expect puzzles.map(puzzle => puzzle.opening)
    == [0, 0, 0, 0, 0, 64, 512, 4128, 68, 16, 4352, 16384]
}

test "naming a target changes no other puzzle, and no deal to come" (seed: Int, level: Level) {
  target = App(1).games[level - 1].puzzle.target
  var named = App.with_target(seed, level, target), plain = App(seed)
  expect named.level == level and named.game() == Game(named.game().puzzle)
  expect named.game().puzzle.target == target

  plain.level = level
  for _ in 1..last_level {
    named.next_puzzle()
    plain.next_puzzle()
    expect named.game() == plain.game()
    named.request(:deal)
    plain.request(:deal)
    expect named.game() == plain.game()
  }
}
