// A Session runs the view with no terminal.
import ./hints { Hint, hint_for }
import ./keys { escape, left, right, solved_in_two }
import ./levels { Level, difficulty_of }
import ./model
import ./screen { board_area, read_board, read_highlight, read_status }

const restart_question = "Restart this puzzle? Press y to restart, or another key to keep it."
const deal_question = "Deal a new puzzle? Press y to deal, or another key to keep this one."

type Player { app: App, session: ui.Session }

fn Player.new(seed: Int = 1) -> Player {
  Player { app: App(seed), session: ui.Session.new((min_columns, min_rows)) }
}

fn Player.look(edit self) -> tui.Frame {
  @session.render((edit provider) => with ui.View = edit provider { show(edit @app, _ => true) })
}

fn Player.board(edit self) -> model.Board { read_board(board_area(@look())) }

// Returns the text on the screen after these keys are typed.
fn Player.press(edit self, keys: Str) -> Text {
  @session.send_keys(keys)
  @look().text()
}

// Lets time pass until the screen stops changing.
fn Player.rest(edit self) {
  while @session.next_timeout() is some(wait) {
    @session.advance(wait)
    _ = @look()
  }
}

test "the arrows and Space flip a cell, and r and y start again" {
  var player = Player()
  opening = player.press("")
  expect opening.contains("Puzzle 1 of 12, 0 solved") and opening.contains("q quit")
  _ = player.press("{right}{right}{right}{left} ")
  expect player.app.game().row == 0b100
  expect player.press("ry") == opening
}

test "following the hints solves every puzzle, in as many flips as the first one said" (seed: Int) {
  var player = Player(seed)
  for level in 1..=last_level {
    screen = player.press("h")
    hint = player.app.game().hint else panic("there was no hint")
    expect screen.contains(
      "flip cell {hint.column + 1}. Your nearest solution is {hint.flips_left} flips away."
    )

    solved = player.press("h ".repeat(hint.flips_left))
    expect solved.contains("Solved in {hint.flips_left} flips with {hint.flips_left} hints.")
    expect solved.contains("Puzzle {level} of 12, {level} solved")
    expect solved.contains("That's all 12!") == (level == last_level)
    _ = player.press("n")
  }
}

test "a puzzle keeps its progress while the player looks at others" {
  var player = Player()
  before = player.press("{right} ")
  expect player.press("p").contains("Puzzle 12 of 12")
  expect player.press(" dyn") == before
}

test "a flip in another puzzle doesn't replay this one's fan" {
  var player = Player(seed: 7)
  _ = player.press("ph ")
  player.rest()
  before = player.board()
  _ = player.press("n ")
  player.rest()
  _ = player.press("p")
  expect player.board() == before
}

type Action = move_left | move_right | flip | hint | restart | deal | wait_one_step | rest
type Actions = List<Action> where it.size <= 8

fn Player.act(edit self, action: Action) {
  match action {
    :move_left => @session.send_keys(left)
    :move_right => @session.send_keys(right)
    :flip => @session.send_keys(" ")
    :hint => @session.send_keys("h")
    :restart => @session.send_keys("ry")
    :deal => @session.send_keys("dy")
    :wait_one_step => @session.advance(fan_step)
    :rest => @rest()
  }

  _ = @look()
}

fn Player.go_to(edit self, level: Level) {
  while @app.level != level { _ = @press("n") }
}

// This compares all that's drawn, so it also covers any state that's kept outside the games.
test "whatever happens in another puzzle, this one looks just as it was left" (
  seed: Int,
  here: Level,
  elsewhere: Level,
  actions_here: Actions,
  actions_elsewhere: Actions,
) {
  set_time_limit(120s)
  if here == elsewhere { return }
  var player = Player(seed)
  player.go_to(here)
  for action in actions_here { player.act(action) }
  before = player.look().runs()

  player.go_to(elsewhere)
  for action in actions_elsewhere { player.act(action) }
  player.go_to(here)

  // The header's count of solved puzzles may have changed.
  expect player.look().runs()[1..] == before[1..]
}

test "d deals another puzzle at the same level" {
  var player = Player()
  before = player.press("p")
  after = player.press("d")
  expect after != before and after.contains("Puzzle 12 of 12")
}

// The first level has so few targets that a plain deal would often repeat one.
test "d never deals the target that's already showing" {
  var player = Player(seed: 3)
  for _ in 0..100 {
    before = player.app.game().puzzle.target
    _ = player.press("d")
    expect player.app.game().puzzle.target != before
  }
}

test "a locked cell says why it doesn't flip" {
  var player = Player()
  _ = player.press("p")
  column = player.app.game().puzzle.locked.trailing_zeros()
  before = player.press(right.repeat(column))
  expect before.contains("Cell {column + 1} is locked") and player.press(" ") == before
}

test "each flip fans downward in steps, and then the screen rests" {
  var player = Player()
  for _ in 0..2 {
    _ = player.press(" ")
    for depth in 0..3 {
      expect player.app.game().fan_depth == depth
      player.session.advance(fan_step)
      _ = player.press("")
    }

    expect player.session.next_timeout() is none
  }
}

test "the whole chart fits beside the largest puzzle" {
  var player = Player()
  screen = player.press("p")
  expect screen.contains(each("Rule 30", "·│ always off", "#  locked"))
}

test "the smallest terminal is the one that README.md gives" {
  var player = Player()
  player.session.resize((72, 20))
  expect player.press("").contains("Puzzle 1 of 12")
  player.session.resize(each((71, 20), (72, 19)))
  expect player.press("").contains("Enlarge the terminal to 72 by 20")
}

test "a terminal that's too small pauses the game, and q still quits" {
  var player = Player()
  before = player.press("p")
  player.session.resize(each((min_columns - 1, min_rows), (min_columns, min_rows - 1)))
  expect player.press("h d").contains("Enlarge the terminal")
  player.session.resize((min_columns, min_rows))
  expect player.press("") == before

  player.session.resize(each((0, 0), (1, 1)))
  _ = player.press("q")
  expect player.session.has_quit()
}

test "any keys leave the whole screen showing" (seed: Int, choices: List<u8>) {
  var player = Player(seed)
  keys = [left, right, " ", "h", "r", "n", "p", "d", "y"]
  for choice in choices {
    screen = player.press(keys[choice % keys.size])
    expect screen.contains("start ·│") and screen.contains("target ·│") and not screen.contains("…")
  }
}

// Plays the program and the plain version side by side. The plain version learns each puzzle from
// the screen, when that first shows it.
type Pair {
  player: Player,
  level: Level = 1,
  games: Map<Level, model.Game> = Map(),
  // The key, r or d, that's waiting for a y.
  asked: Text? = none,
}

fn Pair.new(seed: Int) -> Pair {
  var pair = Pair { player: Player(seed) }
  pair.learn_puzzle()
  pair.compare()
  pair
}

fn Pair.game(self) -> edit model.Game { @games[@level] }

fn Pair.learn_puzzle(edit self) {
  board = @player.board()
  difficulty = difficulty_of(@level)
  @games[@level] = model.Game(model.Puzzle {
    rule: difficulty.automaton.rule,
    generations: difficulty.automaton.generations,
    opening: board.starting_row(),
    locks: board.locks,
    target: board.target(),
  })

  expect @game().row.size == difficulty.automaton.width
  expect board.locks.count("#") == difficulty.locks
  expect not @game().is_won()
}

fn Pair.best_flip(self) -> Hint? { hint_for(@player.app.game().puzzle, model.bits(@game().row)) }

fn Pair.press(edit self, key: Str) {
  _ = @player.press(key)
  if @asked.take() is some(asked) {
    if key == "y" { @play(asked) }
  } else if key is "r" | "d" and @game().flips > 0 {
    @asked = key
  } else {
    @play(key)
  }

  @compare()
}

fn Pair.play(edit self, key: Str) {
  match key {
    keys.left => @game().move_by(-1)
    keys.right => @game().move_by(1)
    " " => @game().flip()
    "h" => if @best_flip() is some(hint) { @game().take_hint(hint.column, hint.flips_left) }
    "r" => @games[@level] = model.Game(@game().puzzle)
    "n" => @level = @level % 12 + 1
    "p" => @level = (@level + 10) % 12 + 1
    "d" => {
      old_target = @game().puzzle.target
      @learn_puzzle()
      expect @game().puzzle.target != old_target
    }
    else => {}
  }

  if not @games.has(@level) { @learn_puzzle() }
}

// Waits for the fan to finish, and then checks each part of the screen.
fn Pair.compare(edit self) {
  @player.rest()
  frame = @player.look()
  text = frame.text()
  [header, top, .., status, help] = text.lines() else panic("the screen is too short")
  solved = @games.count((_, game) => game.is_won())
  expect header.trim_end().ends_with(" Puzzle {@level} of 12, {solved} solved")
  expect top.contains(" Rule {@game().puzzle.rule} ")
  expect read_highlight(frame) == @game().highlight()
  expect text.contains("#  locked") == @game().puzzle.locks.contains("#")
  expect help.trim_end() == "←→ move  space flip  h hint  r restart  n next  p back  d deal  q quit"
  expect status.trim_end() == match @asked {
    some("r") => restart_question
    some(_) => deal_question
    none => @game().status(are_all_solved: solved == 12)
  }

  expect read_board(board_area(frame)) == @game().board(fan_depth: @game().puzzle.generations)
}

fn Pair.solve(edit self) {
  while not @game().is_won() {
    @press("h")
    @press(" ")
  }
}

fn Pair.solve_without_hints(edit self) {
  while @best_flip() is some(hint) {
    while @game().cursor != hint.column {
      @press(if @game().cursor < hint.column { right } else { left })
    }

    @press(" ")
  }
}

fn any_key(choice: u8) -> Text {
  keys = [left, right, " ", "h", "r", "n", "p", "d", "y", "x", escape]  // The last two only say no.
  keys[choice % keys.size]
}

type Step = press(u8) | solve | resize(extra_columns: u8, extra_rows: u8) | press_while_small(u8)
type Steps = List<Step> where it.size <= 24

test "any keys leave the screen as they leave the plain version" (
  seed: Int,
  first_level: Level,
  steps: Steps,
) {
  set_time_limit(120s)
  var pair = Pair(seed), size = (min_columns, min_rows)
  for _ in first_level..=last_level { pair.press("p") }
  for step in steps {
    match step {
      :press(choice) => pair.press(any_key(choice))
      :solve => pair.solve()
      :resize(columns, rows) => size = (min_columns + columns % 64, min_rows + rows % 32)
      :press_while_small(choice) => {
        pair.player.session.resize((min_columns - 1, min_rows))
        expect pair.player.press(any_key(choice)).contains("Enlarge the terminal")
      }
    }

    pair.player.session.resize(size)
    pair.compare()
  }
}

test "every key does its job on every puzzle, before and after it's solved" {
  level = each(1..=last_level)
  var pair = Pair(seed: 1)
  for _ in 1..level { pair.press("n") }
  for _ in 0..16 { pair.press(right) }
  for key in [" ", left, "h", left, "h", "n", "p", "x", "r", "y", " ", "d", "y"] { pair.press(key) }
  pair.solve()
  for key in [" ", left, right, "h", "p", "n", "y", "r", "y"] { pair.press(key) }
  pair.solve_without_hints()
  for key in ["d", "y"] { pair.press(key) }
}

test "the screen shows the fan spreading a generation at a time" {
  var pair = Pair(seed: 1)
  pair.press("p")
  while pair.game().puzzle.locks[pair.game().cursor] == '#' { pair.press(right) }
  _ = pair.player.press(" ")
  pair.game().flip()
  for fan_depth in 0..=7 {
    expect pair.player.board() == pair.game().board(fan_depth)
    pair.player.session.advance(fan_step)
  }
}

test "a fan that's left halfway goes on from there" {
  var player = Player(seed: 7)
  _ = player.press("ph ")
  for _ in 0..2 { player.act(:wait_one_step) }
  _ = player.press("n")
  player.rest()
  _ = player.press("p")
  expect player.app.game().fan_depth == 2
  player.rest()
  expect player.app.game().fan_depth == 7
}

fn Player.status(edit self) -> Text { read_status(@look()) }

test "a stray d doesn't take a win away" {
  var player = Player(seed: 7)
  expect player.press("h h d").contains("Puzzle 1 of 12, 1 solved")
  expect player.status() == deal_question
  expect player.board().starting_row() == "..##.." and player.board().target() == ".#..#."
  expect player.press("n").contains("Puzzle 1 of 12, 1 solved")
  expect player.status() == solved_in_two
}

test "a deal that's turned down has no effect on what the seed deals later" {
  var player = Player(seed: 7)
  for keys in ["h d", escape, "dy"] { _ = player.press(keys) }
  expect player.board().starting_row() == "......" and player.board().target() == "#..#.#"
  expect player.board().cursor == "#....."
  var unasked = Player(seed: 7)
  expect unasked.press("d") == player.press("")
}

test "a second r or Space keeps the puzzle, and y restarts it" {
  var player = Player(seed: 7)
  before = player.press("h ")
  expect player.press("rr") == before and player.board().starting_row() == "..#..."
  expect player.press("r ") == before
  _ = player.press("ry")
  expect player.board().starting_row() == "......" and player.board().target() == ".#..#."
  expect player.board().cursor == "#....."
}

test "r asks once a flip is counted, even one that was undone, and q still quits" {
  var player = Player(seed: 7)
  opening = player.press("")
  expect player.press("hr") == opening and player.board().cursor == "#....."
  expect player.press("y") == opening
  _ = player.press("  r")
  expect player.board().starting_row() == "......" and player.status() == restart_question
  _ = player.press("q")
  expect player.session.has_quit()
}

test "a question outlasts a resize, and isn't answered while the terminal is too small" {
  var player = Player(seed: 7)
  _ = player.press("h r")
  player.session.resize((40, 10))
  _ = player.press(each("y", "n"))
  player.session.resize((72, 20))
  expect player.status() == restart_question and player.board().starting_row() == "..#..."
}

const keys_that_say_no: List<Text> = [
  left,
  right,
  " ",
  "h",
  "r",
  "n",
  "p",
  "d",
  "x",
  "é",
  escape,
  "\r",
  "\t",
  "\x7f",
  // Up and F1
  "\x1b[A",
  "\x1bOP",
  // Alt-Y, Ctrl-Y and Ctrl-L
  "\x1by",
  "\x19",
  "\x0c",
]

test "a question changes only the status line, and any other key only takes it away" {
  var player = Player(seed: 7)
  _ = player.press(each("h ", "h h ", "ph h"))
  player.rest()
  before = player.look().runs()
  ask = each("r", "d")
  for key in keys_that_say_no {
    _ = player.press(ask)
    expect player.status() == if ask == "r" { restart_question } else { deal_question }
    var asking = player.look().runs()
    asking[min_rows - 2] = before[min_rows - 2]
    expect asking == before

    _ = player.press(key)
    expect player.look().runs() == before
  }
}

test "Ctrl-Z and pasted text don't answer a question" {
  var player = Player(seed: 7)
  before = player.press("h d")
  expect player.press(each("\x1a", "\x1b[200~y\x1b[201~")) == before
}

test "a fan goes on spreading while a question shows" {
  var player = Player(seed: 7)
  _ = player.press("ph r")
  player.rest()
  expect player.app.game().fan_depth == 7 and player.status() == restart_question
}

test "the game can be played with Caps Lock on" {
  var player = Player(seed: 7)
  _ = player.press("H H ")
  expect player.status() == solved_in_two
  expect player.press("N").contains("Puzzle 2 of 12")
  expect player.press("P").contains("Puzzle 1 of 12")
  _ = player.press("DY")
  expect player.board().target() == "#..#.#"
  _ = player.press("Q")
  expect player.session.has_quit()
}

// Returns the screen at this size after one more key, and whether the program has quit.
fn outcome_of(key: Str, start: App, size: (Int, Int)) -> (Text, Bool) {
  var player = Player { app: start, session: ui.Session.new(size) }
  screen = player.press(key)
  (screen, player.session.has_quit())
}

// This tries the whole alphabet, so it also covers any letter that's given a job later.
test "a capital does just what its small letter does, whatever the screen shows" {
  var player = Player(seed: 7)
  _ = player.press(each("", "h", "h ", "h h ", "h r", "h d"))
  size = each((min_columns, min_rows), (40, 10))
  for letter in "abcdefghijklmnopqrstuvwxyz".chars {
    small = "{letter}"
    expect outcome_of(small.upper_ascii(), player.app, size) == outcome_of(small, player.app, size)
  }
}

test "a locked cell's message goes before a hint's, which comes back and isn't counted again" {
  var player = Player(seed: 7)
  before = player.press("ph{left}")
  expect player.status() == "Cell 3 is locked, and can't be flipped."
  expect player.press(" ") == before
  _ = player.press(left)
  expect player.board().cursor == ".#.............."
  expect player.status() == "Hint: flip cell 4. Your nearest solution is 5 flips away."
  _ = player.press("h ".repeat(5))
  expect player.status() == "Solved in 5 flips with 5 hints. Press n for the next puzzle."
}

// This asks nothing of the plain version, which could share a wrong order of messages.
test "whenever Space doesn't flip a cell, the status line says why" {
  var player = Player(seed: 1)
  player.go_to(each(1..=last_level))
  _ = player.press(each("", "h", "h h", "h ".repeat(16)))
  _ = player.press(left.repeat(16))
  for column in 0..player.board().starting_row().size {
    var trial = Player { app: player.app, session: ui.Session.new((min_columns, min_rows)) }
    _ = trial.press(" ")
    if player.app.game().is_won() {
      expect trial.status().starts_with("Solved in")
    } else if trial.board().starting_row() == player.board().starting_row() {
      expect trial.status() == "Cell {column + 1} is locked, and can't be flipped."
    }

    _ = player.press(right)
  }
}

// Stops the program, and starts it again from what it would have saved.
fn Player.come_back(edit self) {
  app = App.restore(@app.saved()) else panic("the game was refused")
  self = Player { app, session: ui.Session.new((min_columns, min_rows)) }
}

// Single keys seldom make much progress, so one step follows a hint.
type Visit = press(u8) | follow_hint | come_back
type Visits = List<Visit> where it.size <= 24

test "stopping and starting again makes no difference to what any keys show" (
  seed: Int,
  visits: Visits,
) {
  set_time_limit(120s)
  var unbroken = Player(seed), broken = Player { ..unbroken }
  for visit in visits + [:come_back] {
    keys = match visit {
      :press(choice) => any_key(choice)
      :follow_hint => "h "
      :come_back => {
        broken.come_back()
        _ = unbroken.press("x")  // Leaving turns a question down.
        ""
      }
    }

    expect broken.look_after(keys) == unbroken.look_after(keys)
  }

  // This looks at every puzzle, and at the next deal.
  for keys in List.filled(last_level, "n") + ["dy"] {
    expect broken.look_after(keys) == unbroken.look_after(keys)
  }
}

fn Player.look_after(edit self, keys: Str) -> List<List<tui.Run>> {
  _ = @press(keys)
  @rest()
  @look().runs()
}
