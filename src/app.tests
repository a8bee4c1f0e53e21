import ./puzzle { Puzzle }
import ./rows { flipped }

test "there has to be one puzzle for each level, in order" {
  saved = App(7).saved()
  expect App.restore(saved) is not none

  var too_few = copy saved, too_many = copy saved, swapped = copy saved
  _ = too_few.games.pop()
  too_many.games.push(saved.games[11])
  swapped.games.swap(10, 11)
  expect App.restore(each(too_few, too_many, swapped)) is none
}

test "a puzzle that's too easy for its level isn't restored" {
  var saved = App(7).saved()
  automaton = difficulty_of(1).automaton
  saved.games[0] = Game(Puzzle(automaton, 0b1, locked: 0)).saved()
  expect Game.restore(automaton, saved.games[0]) is not none and App.restore(saved) is none
}

test "a puzzle that has lost a lock isn't restored" {
  var saved = App(7).saved()
  edit last = saved.games[11]
  last.locked = flipped(last.locked, last.locked.trailing_zeros())
  last.opening &= last.locked
  (last.row, last.previous_row) = (last.opening, last.opening)
  expect Game.restore(difficulty_of(12).automaton, saved.games[11]) is not none
  expect App.restore(saved) is none
}
