import extra/term_ui as ui
import ./automaton { Automaton }
import ./model
import ./puzzle { Puzzle }
import ./rows { Width }

fn new_game(rule: u8) -> Game {
  Game(
    Puzzle(Automaton { rule, width: 5, generations: 1 }, model.bits("#..#."), model.bits("#...."))
  )
}

fn drawn(game: Game) -> Frame {
  var frame = Frame.new((columns, 15))
  draw(edit frame, game)
  frame
}

fn plain(drawing: Str) -> Text { drawing.replace("■", "#").replace("·", ".").replace(" ", "") }

test "every rule's chart shows all eight neighborhoods, with the plain version's outcomes" {
  rule = u8(each(0..256))
  text = plain(drawn(new_game(rule)).text())
  lines = text.lines()
  var shown = Set<Text>()
  for top in 0..12 by 3 {
    for side in 0..2 {
      above = lines[top][3 * side..3 * side + 3]
      expect lines[top + 1][side] == model.step(rule, above)[1]
      _ = shown.add(above)
    }
  }

  expect shown.size == 8
}

test "the neighborhood at the cursor is highlighted" {
  var game = new_game(90)
  expect plain(ui.highlighted_text(drawn(game))) == ".#.\n."
  game.move_right()
  expect plain(ui.highlighted_text(drawn(game))) == "#..\n#"
}

test "the highlight follows the cursor along any row, with off cells beyond the edges" (
  rule: u8,
  row: u16,
  width: Width,
) {
  // Locking every cell makes `row` the opening row.
  var game = Game(Puzzle(Automaton { rule, width, generations: 1 }, row, locked: 0xffff))
  cells = model.picture(row, width)
  for column in 0..width {
    above = ".{cells}."[column..column + 3]
    below = model.step(rule, cells)[column..column + 1]
    expect plain(ui.highlighted_text(drawn(game))) == "{above}\n{below}"
    game.move_right()
  }
}

test "the highlight follows a flip" {
  var game = new_game(90)
  game.move_right()
  game.flip()
  expect plain(ui.highlighted_text(drawn(game))) == "##.\n#"
}
