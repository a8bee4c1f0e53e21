// r and d ask before they give up an attempt, and only y says yes.
import ./keys { escape, left, right, solved_in_two }
import ./player { Player, deal_question, restart_question }
import ./view { min_rows }

const keys_that_say_no: List<Text> = [
  left,
  right,
  " ",
  "h",
  "r",
  "n",
  "p",
  "d",
  "x",
  "é",
  escape,
  "\r",
  "\t",
  "\x7f",
  // Up and F1
  "\x1b[A",
  "\x1bOP",
  // Alt-Y, Ctrl-Y and Ctrl-L
  "\x1by",
  "\x19",
  "\x0c",
]

test "a stray d doesn't take a win away" {
  var player = Player(seed: 7)
  expect player.press("h h d").contains("Puzzle 1 of 12, 1 solved")
  expect player.status() == deal_question
  expect player.board().starting_row() == "..##.." and player.board().target() == ".#..#."
  expect player.press("n").contains("Puzzle 1 of 12, 1 solved")
  expect player.status() == solved_in_two
}

test "a deal that's turned down has no effect on what the seed deals later" {
  var player = Player(seed: 7)
  for keys in ["h d", escape, "dy"] { _ = player.press(keys) }
  expect player.board().starting_row() == "......" and player.board().target() == "#..#.#"
  expect player.board().cursor == "#....."
  var unasked = Player(seed: 7)
  expect unasked.press("d") == player.press("")
}

test "a second r or Space keeps the puzzle, and y restarts it" {
  var player = Player(seed: 7)
  before = player.press("h ")
  expect player.press("rr") == before and player.board().starting_row() == "..#..."
  expect player.press("r ") == before
  _ = player.press("ry")
  expect player.board().starting_row() == "......" and player.board().target() == ".#..#."
  expect player.board().cursor == "#....."
}

test "r asks once a flip is counted, even one that was undone, and q still quits" {
  var player = Player(seed: 7)
  opening = player.press("")
  expect player.press("hr") == opening and player.board().cursor == "#....."
  expect player.press("y") == opening
  _ = player.press("  r")
  expect player.board().starting_row() == "......" and player.status() == restart_question
  _ = player.press("q")
  expect player.session.has_quit()
}

test "a question outlasts a resize, and isn't answered while the terminal is too small" {
  var player = Player(seed: 7)
  _ = player.press("h r")
  player.session.resize((40, 10))
  _ = player.press(each("y", "n"))
  player.session.resize((72, 20))
  expect player.status() == restart_question and player.board().starting_row() == "..#..."
}

test "a question changes only the status line, and any other key only takes it away" {
  var player = Player(seed: 7)
  _ = player.press(each("h ", "h h ", "ph h"))
  player.rest()
  before = player.look().runs()
  ask = each("r", "d")
  for key in keys_that_say_no {
    _ = player.press(ask)
    expect player.status() == if ask == "r" { restart_question } else { deal_question }
    var asking = player.look().runs()
    asking[min_rows - 2] = before[min_rows - 2]
    expect asking == before

    _ = player.press(key)
    expect player.look().runs() == before
  }
}

test "Ctrl-Z and pasted text don't answer a question" {
  var player = Player(seed: 7)
  before = player.press("h d")
  expect player.press(each("\x1a", "\x1b[200~y\x1b[201~")) == before
}

test "a fan goes on spreading while a question shows" {
  var player = Player(seed: 7)
  _ = player.press("ph r")
  player.rest()
  expect player.app.game().fan_depth == 7 and player.status() == restart_question
}
