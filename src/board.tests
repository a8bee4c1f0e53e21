import random
import ./automaton { Automaton }
import ./dealer
import ./levels { Level, last_level }
import ./model { bits, picture }
import ./puzzle { Puzzle }
import ./screen

fn drawn(take game: Game, size: (Int, Int), fan_depth: Int = 0) -> Frame {
  for _ in 0..fan_depth { game.spread_fan() }
  var frame = Frame.new(size)
  draw(edit frame, game)
  frame
}

test "a small board shows the cursor, the locks, the edges and the misses" {
  puzzle = Puzzle(Automaton { rule: 90, width: 5, generations: 2 }, bits(".##.."), bits(".#.#."))
  expect drawn(Game(puzzle), (27, 6)).text().lines().map(line => line.trim_end()) == [
    "          ▼  2  3  4  5",
    " start ·│ ·  #▇ ·  #  ·  │·",
    "     1 ·│ ▇▇ ·  ▇▇ ·  ·  │·",
    "     2 ·│ ░░ ·  ·  ▇▇ ░░ │·",
    "          ×           ×",
    "target ·│ ▇▇ ·  ·  ▇▇ ▇▇ │·",
  ]
}

test "the numbers over a narrow board stay apart" {
  puzzle = Puzzle(Automaton { rule: 90, width: 16, generations: 2 }, 1, locked: 0)
  expect drawn(Game(puzzle), (55, 17)).text().lines()[0].trim() == "▼ 2 3 4 5 6 7 8 9   11  13  15"
}

fn yellow_by_line(frame: Frame) -> List<Text> {
  frame.runs()
    .map(runs => runs.filter(run => run.style.color is :yellow).map(run => run.text).join(""))
}

test "what a flip changed is yellow, as far down as the fan has spread" {
  var game =
    Game(Puzzle(Automaton { rule: 90, width: 5, generations: 3 }, bits(".#..."), locked: 0))
  game.flip()
  expect yellow_by_line(drawn(game, (22, 7), fan_depth: 1)) == ["", "", "▇", "", "", "", ""]
  expect yellow_by_line(drawn(game, (22, 7), fan_depth: 3)) == ["", "", "▇", "▇▇", "", "", ""]
  game.flip()
  expect yellow_by_line(drawn(game, (22, 7), fan_depth: 3)) == ["", "", "○", "○○", "", "", ""]
}

fn plain_game(puzzle: Puzzle) -> model.Game {
  Automaton { rule, width, generations } = puzzle.automaton
  model.Game(model.Puzzle {
    rule,
    generations,
    opening: picture(puzzle.opening, width),
    locks: picture(puzzle.locked, width),
    target: picture(puzzle.target, width),
  })
}

test "the board shows the plain version's generations, colors and marks" (
  level: Level,
  seed: u32,
  flips: u16,
  moves_back: Column,
  extra_columns: u8,
  extra_rows: u8,
  fan_depth: u8,
) {
  var rng = random.new(seed)
  var game = Game(dealer.deal(level, edit rng))
  var plain = plain_game(game.puzzle)
  for column in 0..game.puzzle.automaton.width {
    if is_on(flips, column) {
      game.flip()
      plain.flip()
    }

    game.move_right()
    plain.move_by(1)
  }

  for _ in 0..moves_back { game.move_left() }
  plain.move_by(-moves_back)
  size = (55 + Int(extra_columns), 17 + Int(extra_rows))
  expect screen.read_board(drawn(game, size, fan_depth)) == plain.board(fan_depth)
}

// Generated inputs may skip a column, so this tries them all. The first size is the smallest.
test "every column of every level can show the ▼, a #, a × and its number" {
  width = levels.difficulty_of(each(1..=last_level)).automaton.width
  size = each((55, 17), (63, 21), (143, 47))
  has_room = size.0 >= 12 + 3 * width
  for column in 0..width {
    // Rule 204 copies each row, so only the cell that's on in the solution misses.
    locked = (column + 1) % width
    automaton = Automaton { rule: 204, width, generations: 2 }
    var game = Game(Puzzle(automaton, u16(1) << column, locked: u16(1) << locked))
    cursor = (column + 2) % width
    for _ in 0..cursor { game.move_right() }

    frame = drawn(game, size)
    seen = screen.read_board(frame)
    expect seen.cursor == picture(1 << cursor, width)
    expect seen.locks == picture(1 << locked, width)
    expect seen.crosses == picture(1 << column, width)
    for at, number in screen.read_numbers(frame) {
      is_left_out = at == cursor or (not has_room and at + 1 is 10 | 12 | 14 | 16)
      expect number == if is_left_out { "" } else { "{at + 1}" }
    }
  }
}
