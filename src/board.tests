import random
import ./automaton { Automaton }
import ./levels { Level }
import ./model { bits, picture }
import ./puzzle { Puzzle }

fn drawn(game: Game, size: (Int, Int), fan_depth: Int = 0) -> Frame {
  var frame = Frame.new(size)
  draw(edit frame, game, fan_depth)
  frame
}

test "a small board shows the cursor, the locks, the edges and the misses" {
  puzzle = Puzzle(Automaton { rule: 90, width: 5, generations: 2 }, bits(".##.."), bits(".#.#."))
  expect drawn(Game(puzzle), (27, 6)).text().lines().map(line => line.trim_end()) == [
    "          ▼  2  3  4  5",
    " start ·│ ·  #▇ ·  #  ·  │·",
    "     1 ·│ ▇▇ ·  ▇▇ ·  ·  │·",
    "     2 ·│ ░░ ·  ·  ▇▇ ░░ │·",
    "          ×           ×",
    "target ·│ ▇▇ ·  ·  ▇▇ ▇▇ │·",
  ]
}

test "the numbers over a narrow board stay apart" {
  puzzle = Puzzle(Automaton { rule: 90, width: 16, generations: 2 }, 1, locked: 0)
  expect drawn(Game(puzzle), (55, 17)).text().lines()[0].trim() == "▼ 2 3 4 5 6 7 8 9   11  13  15"
}

fn yellow_by_line(frame: Frame) -> List<Text> {
  frame.runs()
    .map(runs => runs.filter(run => run.style.color is :yellow).map(run => run.text).join(""))
}

test "what a flip changed is yellow, as far down as the fan has spread" {
  var game =
    Game(Puzzle(Automaton { rule: 90, width: 5, generations: 3 }, bits(".#..."), locked: 0))
  game.flip()
  expect yellow_by_line(drawn(game, (22, 7), fan_depth: 1)) == ["", "", "▇", "", "", "", ""]
  expect yellow_by_line(drawn(game, (22, 7), fan_depth: 3)) == ["", "", "▇", "▇▇", "", "", ""]
  game.flip()
  expect yellow_by_line(drawn(game, (22, 7), fan_depth: 3)) == ["", "", "○", "○○", "", "", ""]
}

data SeenRow { on: Text = "", red: Text = "" }

// Reads the board as a player would: a row is what's between two walls, and spaces divide its
// cells.
fn seen_rows(frame: Frame) -> List<SeenRow> {
  var seen = List<SeenRow>()
  for runs in frame.runs() {
    var row = SeenRow {}, walls = 0, previous = ' '
    for run in runs {
      for char in run.text.chars {
        if char == '│' {
          walls += 1
        } else if walls == 1 and previous == ' ' and char != ' ' {
          row.on.add(if char is '█' | '▇' or run.style.reverse { "#" } else { "." })
          row.red.add(if run.style.color is :red { "#" } else { "." })
        }

        previous = char
      }
    }

    if walls == 2 { seen.push(row) }
  }

  seen
}

test "the board shows the plain version's generations, and just the misses are red" (
  level: Level,
  seed: u32,
  flips: u16,
  extra_columns: u8,
  extra_rows: u8,
  fan_depth: u8,
) {
  var rng = random.new(seed)
  var game = Game(levels.deal(level, edit rng))
  Automaton { rule, width, generations } = game.puzzle.automaton
  for column in 0..width {
    if is_on(flips, column) { game.flip() }
    game.move_right()
  }

  target = picture(game.puzzle.target, width)
  no_red = ".".repeat(width)
  var expected = List.filled_by(generations + 1, depth => {
    SeenRow { on: model.run(rule, depth, picture(game.row, width)), red: no_red }
  })

  expected[generations].red = picture(bits(expected[generations].on) ^ bits(target), width)
  expected.push(SeenRow { on: target, red: no_red })
  expect seen_rows(drawn(game, (55 + Int(extra_columns), 17 + Int(extra_rows)), fan_depth))
    == expected
}
