// The screen shows just what the plain version says, whatever keys are pressed.
import ./hints { Hint, hint_for }
import ./keys { left, right }
import ./levels { Level, difficulty_of, last_level }
import ./model
import ./player { Move, Player, deal_question, restart_question }
import ./screen { board_area, read_board, read_highlight }
import ./view { fan_step }

// Plays the program and the plain version side by side. The plain version learns each puzzle from
// the screen, when that first shows it.
type Pair {
  player: Player,
  level: Level = 1,
  games: Map<Level, model.Game> = Map(),
  // The key, r or d, that's waiting for a y.
  asked: Text? = none,
}

fn Pair.new(seed: Int) -> Pair {
  var pair = Pair { player: Player(seed) }
  pair.learn_puzzle()
  pair.compare()
  pair
}

fn Pair.game(self) -> edit model.Game { @games[@level] }

fn Pair.learn_puzzle(edit self) {
  board = @player.board()
  difficulty = difficulty_of(@level)
  @games[@level] = model.Game(model.Puzzle {
    rule: difficulty.automaton.rule,
    generations: difficulty.automaton.generations,
    opening: board.starting_row(),
    locks: board.locks,
    target: board.target(),
  })

  expect @game().row.size == difficulty.automaton.width
  expect board.locks.count("#") == difficulty.locks
  expect not @game().is_won()
}

fn Pair.best_flip(self) -> Hint? { hint_for(@player.app.game().puzzle, model.bits(@game().row)) }

fn Pair.press(edit self, key: Str) {
  _ = @player.press(key)
  if @asked.take() is some(asked) {
    if key == "y" { @play(asked) }
  } else if key is "r" | "d" and @game().flips > 0 {
    @asked = key
  } else {
    @play(key)
  }

  @compare()
}

fn Pair.play(edit self, key: Str) {
  match key {
    keys.left => @game().move_by(-1)
    keys.right => @game().move_by(1)
    " " => @game().flip()
    "h" => if @best_flip() is some(hint) { @game().take_hint(hint.column, hint.flips_left) }
    "r" => @games[@level] = model.Game(@game().puzzle)
    "n" => @level = @level % 12 + 1
    "p" => @level = (@level + 10) % 12 + 1
    "d" => {
      old_target = @game().puzzle.target
      @learn_puzzle()
      expect @game().puzzle.target != old_target
    }
    else => {}
  }

  if not @games.has(@level) { @learn_puzzle() }
}

// Waits for the fan to finish, and then checks each part of the screen.
fn Pair.compare(edit self) {
  @player.rest()
  frame = @player.look()
  text = frame.text()
  [header, top, .., status, help] = text.lines() else panic("the screen is too short")
  solved = @games.count((_, game) => game.is_won())
  expect header.trim_end().ends_with(" Puzzle {@level} of 12, {solved} solved")
  expect top.contains(" Rule {@game().puzzle.rule} ")
  expect read_highlight(frame) == @game().highlight()
  expect text.contains("#  locked") == @game().puzzle.locks.contains("#")
  expect help.trim_end() == "←→ move  space flip  h hint  r restart  n next  p back  d deal  q quit"
  expect status.trim_end() == match @asked {
    some("r") => restart_question
    some(_) => deal_question
    none => @game().status(are_all_solved: solved == 12)
  }

  expect read_board(board_area(frame)) == @game().board(fan_depth: @game().puzzle.generations)
}

fn Pair.solve(edit self) {
  while not @game().is_won() {
    @press("h")
    @press(" ")
  }
}

fn Pair.solve_without_hints(edit self) {
  while @best_flip() is some(hint) {
    while @game().cursor != hint.column {
      @press(if @game().cursor < hint.column { right } else { left })
    }

    @press(" ")
  }
}

type PairMove = Move where it is :press(_) | :solve | :resize(_, _) | :press_while_small(_)
type PairMoves = List<PairMove> where it.size <= 24

test "any keys leave the screen as they leave the plain version" (
  seed: Int,
  first_level: Level,
  moves: PairMoves,
) {
  set_time_limit(120s)
  var pair = Pair(seed)
  for _ in first_level..=last_level { pair.press("p") }
  for move in moves {
    match move {
      :press(key) => pair.press(key.typed)
      :solve => pair.solve()
      else => pair.player.make(move)  // The plain version has no terminal to resize.
    }

    pair.compare()
  }
}

test "every key does its job on every puzzle, before and after it's solved" {
  level = each(1..=last_level)
  var pair = Pair(seed: 1)
  for _ in 1..level { pair.press("n") }
  for _ in 0..16 { pair.press(right) }
  for key in [" ", left, "h", left, "h", "n", "p", "x", "r", "y", " ", "d", "y"] { pair.press(key) }
  pair.solve()
  for key in [" ", left, right, "h", "p", "n", "y", "r", "y"] { pair.press(key) }
  pair.solve_without_hints()
  for key in ["d", "y"] { pair.press(key) }
}

test "the screen shows the fan spreading a generation at a time" {
  var pair = Pair(seed: 1)
  pair.press("p")
  while pair.game().puzzle.locks[pair.game().cursor] == '#' { pair.press(right) }
  _ = pair.player.press(" ")
  pair.game().flip()
  for fan_depth in 0..=7 {
    expect pair.player.board() == pair.game().board(fan_depth)
    pair.player.session.advance(fan_step)
  }
}
