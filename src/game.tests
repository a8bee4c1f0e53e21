import ./automaton { Automaton }
import ./model { bits }

// Without locks, the solutions are "..#.." and "#...#".
fn new_game(locked: Str) -> Game {
  Game(Puzzle(Automaton { rule: 90, width: 5, generations: 2 }, bits("..#.."), bits(locked)))
}

test "a row that the program didn't have in mind wins, and stays until a restart" {
  var game = new_game(".....")
  game.flip()
  expect not game.is_won()
  for _ in 0..4 { game.move_right() }
  game.flip()
  expect game.is_won()

  game.flip()
  game.ask_for_hint()
  expect game.row == bits("#...#") and game.flips_made == 2 and game.hints_taken == 0
  game.restart()
  expect game == new_game(".....")
}

test "the cursor stops at both ends" {
  var game = new_game(".....")
  game.move_left()
  expect game.cursor == 0
  for _ in 0..9 { game.move_right() }
  expect game.cursor == 4
}

test "a locked cell refuses a flip" {
  var game = new_game("#....")
  game.flip()
  expect game == new_game("#....")
}

test "a hint counts once, and lasts until the next flip" {
  var game = new_game(".....")
  game.ask_for_hint()
  game.move_left()
  game.ask_for_hint()
  expect game.cursor == 2 and game.hints_taken == 1
  game.move_left()
  game.flip()
  expect game.hint is none
}
