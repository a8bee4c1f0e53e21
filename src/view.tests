// The keys and the screen, apart from the questions and the comparison with the plain version.
import ./keys { Key, left, right, solved_in_two }
import ./levels { Level }
import ./player { Move, Player }

// Returns the screen at this size after one more key, and whether the program has quit.
fn outcome_of(key: Str, start: App, size: (Int, Int)) -> (Text, Bool) {
  var player = Player.of(start, size)
  screen = player.press(key)
  (screen, player.session.has_quit())
}

type MoveInPuzzle = Move
  where it is :move_left | :move_right | :flip | :hint | :restart | :deal | :wait_one_step | :rest

type MovesInPuzzle = List<MoveInPuzzle> where it.size <= 8

type MoveOrStop = Move where it is :press(_) | :follow_hint | :come_back
type MovesAndStops = List<MoveOrStop> where it.size <= 24

test "the arrows and Space flip a cell, and r and y start again" {
  var player = Player()
  opening = player.press("")
  expect opening.contains("Puzzle 1 of 12, 0 solved") and opening.contains("q quit")
  _ = player.press("{right}{right}{right}{left} ")
  expect player.app.game().row == 0b100
  expect player.press("ry") == opening
}

test "following the hints solves every puzzle, in as many flips as the first one said" (seed: Int) {
  var player = Player(seed)
  for level in 1..=last_level {
    screen = player.press("h")
    hint = player.app.game().hint else panic("there was no hint")
    expect screen.contains(
      "flip cell {hint.column + 1}. Your nearest solution is {hint.flips_left} flips away."
    )

    solved = player.press("h ".repeat(hint.flips_left))
    expect solved.contains("Solved in {hint.flips_left} flips with {hint.flips_left} hints.")
    expect solved.contains("Puzzle {level} of 12, {level} solved")
    expect solved.contains("That's all 12!") == (level == last_level)
    _ = player.press("n")
  }
}

test "d deals another puzzle at the same level" {
  var player = Player()
  before = player.press("p")
  after = player.press("d")
  expect after != before and after.contains("Puzzle 12 of 12")
}

// The first level has so few targets that a plain deal would often repeat one.
test "d never deals the target that's already showing" {
  var player = Player(seed: 3)
  for _ in 0..100 {
    before = player.app.game().puzzle.target
    _ = player.press("d")
    expect player.app.game().puzzle.target != before
  }
}

test "the game can be played with Caps Lock on" {
  var player = Player(seed: 7)
  _ = player.press("H H ")
  expect player.status() == solved_in_two
  expect player.press("N").contains("Puzzle 2 of 12")
  expect player.press("P").contains("Puzzle 1 of 12")
  _ = player.press("DY")
  expect player.board().target() == "#..#.#"
  _ = player.press("Q")
  expect player.session.has_quit()
}

// This tries the whole alphabet, so it also covers any letter that's given a job later.
test "a capital does just what its small letter does, whatever the screen shows" {
  var player = Player(seed: 7)
  _ = player.press(each("", "h", "h ", "h h ", "h r", "h d"))
  size = each((min_columns, min_rows), (40, 10))
  for letter in "abcdefghijklmnopqrstuvwxyz".chars {
    small = "{letter}"
    expect outcome_of(small.upper_ascii(), player.app, size) == outcome_of(small, player.app, size)
  }
}

test "a locked cell says why it doesn't flip" {
  var player = Player()
  _ = player.press("p")
  column = player.app.game().puzzle.locked.trailing_zeros()
  before = player.press(right.repeat(column))
  expect before.contains("Cell {column + 1} is locked") and player.press(" ") == before
}

test "a locked cell's message goes before a hint's, which comes back and isn't counted again" {
  var player = Player(seed: 7)
  before = player.press("ph{left}")
  expect player.status() == "Cell 3 is locked, and can't be flipped."
  expect player.press(" ") == before
  _ = player.press(left)
  expect player.board().cursor == ".#.............."
  expect player.status() == "Hint: flip cell 4. Your nearest solution is 5 flips away."
  _ = player.press("h ".repeat(5))
  expect player.status() == "Solved in 5 flips with 5 hints. Press n for the next puzzle."
}

// This asks nothing of the plain version, which could share a wrong order of messages.
test "whenever Space doesn't flip a cell, the status line says why" {
  var player = Player(seed: 1)
  player.go_to(each(1..=last_level))
  _ = player.press(each("", "h", "h h", "h ".repeat(16)))
  _ = player.press(left.repeat(16))
  for column in 0..player.board().starting_row().size {
    var trial = Player.of(player.app)
    _ = trial.press(" ")
    if player.app.game().is_won() {
      expect trial.status().starts_with("Solved in")
    } else if trial.board().starting_row() == player.board().starting_row() {
      expect trial.status() == "Cell {column + 1} is locked, and can't be flipped."
    }

    _ = player.press(right)
  }
}

test "each flip fans downward in steps, and then the screen rests" {
  var player = Player()
  for _ in 0..2 {
    _ = player.press(" ")
    for depth in 0..3 {
      expect player.app.game().fan_depth == depth
      player.session.advance(fan_step)
      _ = player.press("")
    }

    expect player.session.next_timeout() is none
  }
}

test "a fan that's left halfway goes on from there" {
  var player = Player(seed: 7)
  _ = player.press("ph ")
  for _ in 0..2 { player.make(:wait_one_step) }
  _ = player.press("n")
  player.rest()
  _ = player.press("p")
  expect player.app.game().fan_depth == 2
  player.rest()
  expect player.app.game().fan_depth == 7
}

test "a flip in another puzzle doesn't replay this one's fan" {
  var player = Player(seed: 7)
  _ = player.press("ph ")
  player.rest()
  before = player.board()
  _ = player.press("n ")
  player.rest()
  _ = player.press("p")
  expect player.board() == before
}

test "a puzzle keeps its progress while the player looks at others" {
  var player = Player()
  before = player.press("{right} ")
  expect player.press("p").contains("Puzzle 12 of 12")
  expect player.press(" dyn") == before
}

// This compares all that's drawn, so it also covers any state that's kept outside the games.
test "whatever happens in another puzzle, this one looks just as it was left" (
  seed: Int,
  here: Level,
  elsewhere: Level,
  moves_here: MovesInPuzzle,
  moves_elsewhere: MovesInPuzzle,
) {
  set_time_limit(120s)
  if here == elsewhere { return }
  var player = Player(seed)
  player.go_to(here)
  for move in moves_here { player.make(move) }
  before = player.look().runs()

  player.go_to(elsewhere)
  for move in moves_elsewhere { player.make(move) }
  player.go_to(here)

  // The header's count of solved puzzles may have changed.
  expect player.look().runs()[1..] == before[1..]
}

test "stopping and starting again makes no difference to what any keys show" (
  seed: Int,
  moves: MovesAndStops,
) {
  set_time_limit(120s)
  var unbroken = Player(seed), broken = Player { ..unbroken }
  for move in moves + [:come_back] {
    broken.make(move)
    unbroken.make(if move is :come_back { :press(:x) } else { move })  // Both turn a question down.
    expect broken.look_after("") == unbroken.look_after("")
  }

  // This looks at every puzzle, and at the next deal.
  for keys in List.filled(last_level, "n") + ["dy"] {
    expect broken.look_after(keys) == unbroken.look_after(keys)
  }
}

test "the whole chart fits beside the largest puzzle" {
  var player = Player()
  screen = player.press("p")
  expect screen.contains(each("Rule 30", "·│ always off", "#  locked"))
}

test "the smallest terminal is the one that README.md gives" {
  var player = Player()
  player.session.resize((72, 20))
  expect player.press("").contains("Puzzle 1 of 12")
  player.session.resize(each((71, 20), (72, 19)))
  expect player.press("").contains("Enlarge the terminal to 72 by 20")
}

test "a terminal that's too small pauses the game, and q still quits" {
  var player = Player()
  before = player.press("p")
  player.session.resize(each((min_columns - 1, min_rows), (min_columns, min_rows - 1)))
  expect player.press("h d").contains("Enlarge the terminal")
  player.session.resize((min_columns, min_rows))
  expect player.press("") == before

  player.session.resize(each((0, 0), (1, 1)))
  _ = player.press("q")
  expect player.session.has_quit()
}

test "any keys leave the whole screen showing" (seed: Int, keys: List<Key>) {
  var player = Player(seed)
  for key in keys {
    screen = player.press(key.typed)
    expect screen.contains("start ·│") and screen.contains("target ·│") and not screen.contains("…")
  }
}
