// Draws the rule as a chart of its eight neighborhoods, with a key to the edges and the locks.
import extra/tui { Frame, Style }
import ./automaton { Neighborhood, neighborhood_at, turns_on }
import ./game { Game }

pub const columns = 14

pub fn draw(edit frame: Frame, game: Game) {
  rule = game.puzzle.automaton.rule
  at_cursor = neighborhood_at(game.row, game.puzzle.automaton.width, game.cursor)
  for place in 0..8 {
    above = Neighborhood { left: place < 4, center: place % 4 < 2, right: place % 2 == 0 }
    style = if above == at_cursor { Style { color: :cyan, reverse: true } } else { Style {} }
    left = place / 4 * 7
    top = place % 4 * 3
    frame.put(left, top, " {cell(above.left)} {cell(above.center)} {cell(above.right)} ", style)
    frame.put(left, top + 1, "   {cell(turns_on(rule, above))}   ", style)
  }

  faint = Style { dim: true }
  frame.put(0, 12, "·│ always off", faint)
  frame.put(0, 13, "   past edges", faint)
  if game.puzzle.locked != 0 { frame.put(0, 14, "#  locked", faint) }
}

fn cell(on: Bool) -> Str {
  if on { "■" } else { "·" }
}
