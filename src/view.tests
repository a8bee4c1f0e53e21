// A Session runs the view with no terminal.

const left = "\x1b[D"
const right = "\x1b[C"

type Player { app: App, session: ui.Session }

fn Player.new(seed: Int = 1) -> Player {
  Player { app: App(seed), session: ui.Session.new((min_columns, min_rows)) }
}

// Returns the text on the screen after these keys are typed.
fn Player.press(edit self, keys: Str) -> Text {
  @session.send_keys(keys)
  @session.render((edit provider) => with ui.View = edit provider { show(edit @app) }).text()
}

test "the arrows and Space flip a cell, and r starts again" {
  var player = Player()
  opening = player.press("")
  expect opening.contains("Puzzle 1 of 12, 0 solved") and opening.contains("q quit")
  _ = player.press("{right}{right}{right}{left} ")
  expect player.app.game().row == 0b100
  expect player.press("r") == opening
}

test "following the hints solves every puzzle, in as many flips as the first one said" (seed: Int) {
  var player = Player(seed)
  for level in 1..=last_level {
    screen = player.press("h")
    hint = player.app.game().hint else panic("there was no hint")
    expect screen.contains(
      "flip cell {hint.column + 1}. Your nearest solution is {hint.flips_left} flips away."
    )

    solved = player.press("h ".repeat(hint.flips_left))
    expect solved.contains("Solved in {hint.flips_left} flips with {hint.flips_left} hints.")
    expect solved.contains("Puzzle {level} of 12, {level} solved")
    expect solved.contains("That's all 12!") == (level == last_level)
    _ = player.press("n")
  }
}

test "a puzzle keeps its progress while the player looks at others" {
  var player = Player()
  before = player.press("{right} ")
  expect player.press("p").contains("Puzzle 12 of 12")
  expect player.press(" dn") == before
}

test "d deals another puzzle at the same level" {
  var player = Player()
  before = player.press("p")
  after = player.press("d")
  expect after != before and after.contains("Puzzle 12 of 12")
}

// With this seed, 14 of these presses once dealt the very same puzzle.
test "d never deals the target that's already showing" {
  var player = Player(seed: 3)
  for _ in 0..100 {
    before = player.app.game().puzzle.target
    _ = player.press("d")
    expect player.app.game().puzzle.target != before
  }
}

test "a locked cell says why it doesn't flip" {
  var player = Player()
  _ = player.press("p")
  column = player.app.game().puzzle.locked.trailing_zeros()
  before = player.press(right.repeat(column))
  expect before.contains("Cell {column + 1} is locked") and player.press(" ") == before
}

test "each flip fans downward in steps, and then the screen rests" {
  var player = Player()
  for _ in 0..2 {
    _ = player.press(" ")
    for depth in 0..3 {
      expect player.app.fan_depth == depth
      player.session.advance(fan_step)
      _ = player.press("")
    }

    expect player.session.next_timeout() is none
  }
}

test "the whole chart fits beside the largest puzzle" {
  var player = Player()
  screen = player.press("p")
  expect screen.contains(each("Rule 30", "·│ always off", "#  locked"))
}

test "a terminal that's too small pauses the game, and q still quits" {
  var player = Player()
  before = player.press("p")
  player.session.resize(each((min_columns - 1, min_rows), (min_columns, min_rows - 1)))
  expect player.press("h d").contains("Enlarge the terminal")
  player.session.resize((min_columns, min_rows))
  expect player.press("") == before

  player.session.resize(each((0, 0), (1, 1)))
  _ = player.press("q")
  expect player.session.has_quit()
}

test "any keys leave the whole screen showing" (seed: Int, choices: List<u8>) {
  var player = Player(seed)
  keys = [left, right, " ", "h", "r", "n", "p", "d"]
  for choice in choices {
    screen = player.press(keys[choice % keys.size])
    expect screen.contains("start ·│") and screen.contains("target ·│") and not screen.contains("…")
  }
}
