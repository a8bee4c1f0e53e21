import ./automaton { Automaton }
import ./model { bits }

// Without locks, the solutions are "..#.." and "#...#".
fn new_game(locked: Str) -> Game {
  Game(Puzzle(Automaton { rule: 90, width: 5, generations: 2 }, bits("..#.."), bits(locked)))
}

test "a row that the program didn't have in mind wins, and stays until a restart" {
  var game = new_game(".....")
  game.flip()
  expect not game.is_won()
  for _ in 0..4 { game.move_right() }
  game.flip()
  expect game.is_won()

  game.flip()
  game.ask_for_hint()
  expect game.row == bits("#...#") and game.flips_made == 2 and game.hints_taken == 0
  game.restart()
  expect game == new_game(".....")
}

test "the cursor stops at both ends" {
  var game = new_game(".....")
  game.move_left()
  expect game.cursor == 0
  for _ in 0..9 { game.move_right() }
  expect game.cursor == 4
}

test "a locked cell refuses a flip" {
  var game = new_game("#....")
  game.flip()
  expect game == new_game("#....")
}

test "a hint counts once, and lasts until the next flip" {
  var game = new_game(".....")
  game.ask_for_hint()
  game.move_left()
  game.ask_for_hint()
  expect game.cursor == 2 and game.hints_taken == 1
  game.move_left()
  game.flip()
  expect game.hint is none
}

fn restored(saved: SavedGame) -> Game? { Game.restore(new_game(".....").puzzle.automaton, saved) }

type Action = move_left | move_right | flip | hint | restart

fn Game.act(edit self, action: Action) {
  match action {
    :move_left => @move_left()
    :move_right => @move_right()
    :flip => @flip()
    :hint => @ask_for_hint()
    :restart => @restart()
  }
}

test "a game comes back as it was, with its fan fully spread" (actions: List<Action>) {
  var game = new_game(each(".....", ".#..."))
  for action in actions {
    game.act(action)
    expect restored(game.saved()) == Game { ..game, fan_depth: 2 }
  }
}

// The second cell is locked. The first and then the fourth have been flipped, after a hint.
fn saved_midway() -> SavedGame {
  var game = new_game(".#...")
  for action in [Action.hint, :move_left, :move_left, :flip] { game.act(action) }
  for action in [Action.move_right, :move_right, :move_right, :flip] { game.act(action) }
  expect game.row == bits("#..#.") and restored(game.saved()) is not none
  game.saved()
}

test "a game that the rules forbid isn't restored" {
  saved = saved_midway()
  won = SavedGame { ..saved, row: bits("#...#") }
  expect restored(won) is not none

  forbidden: List<SavedGame> = [
    // There's no solution, a lock has changed, or a cell is off the board.
    SavedGame { ..saved, target: bits("#....") },
    SavedGame { ..saved, row: bits("##...") },
    SavedGame { ..saved, previous_row: bits("##.#."), flips_made: 4 },
    SavedGame { ..saved, row: bits("#....#") },
    SavedGame { ..saved, cursor: -1 },
    SavedGame { ..saved, cursor: 5 },
    // The flips don't add up.
    SavedGame { ..saved, flips_made: -2 },
    SavedGame { ..saved, flips_made: 0, hints_taken: 0 },
    SavedGame { ..saved, flips_made: 3 },
    SavedGame { ..saved, flips_made: max_saved_flips + 2 },
    SavedGame { ..saved, previous_row: saved.row, flips_made: 4 },
    SavedGame { ..saved, previous_row: bits("#.##.") },
    // Nor do the hints.
    SavedGame { ..saved, hints_taken: -1 },
    SavedGame { ..saved, hints_taken: 3 },
    SavedGame { ..saved, hints_taken: 0, shows_hint: true },
    // Play went on after a win.
    SavedGame { ..won, shows_hint: true },
    SavedGame { ..won, previous_row: won.row, row: bits("#...."), flips_made: 3 },
  ]

  for game in forbidden { expect restored(game) is none }
}

test "a game with the largest counts that are restored can be played on" {
  saved = SavedGame { ..saved_midway(), flips_made: max_saved_flips, hints_taken: max_saved_flips }
  var game = restored(saved) else panic("it wasn't restored")
  game.ask_for_hint()
  game.flip()
  expect game.flips_made == max_saved_flips + 1 and game.hints_taken == game.flips_made
}
