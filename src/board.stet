// Draws the starting row at the top of a frame, the target at the bottom, and the generations
// spread between them.
import extra/tui { Frame, Style }
import ./game { Game }
import ./rows { Column, is_on }

const faint = Style { dim: true }
const start_style = Style { color: :cyan }
const generation_style = Style { color: :blue }
const changed_style = Style { color: :yellow }
const target_style = Style {}
pub const miss_style = Style { color: :red }
pub const match_style = Style { color: :green }

// Each edge is a wall, with the cell beyond it that's always off.
const left_edge = "·│ "
const right_edge = " │·"
const edge_columns = 3
const label_columns = 7
const max_pitch = 9

// A cell that's off is just a dot, unless it has to stand out.
type Look = solid(Style) | shaded(Style) | dot | ring

// Where things go, in the frame's characters. `pitch` is the distance from one cell to the next.
data Layout { left: Int, width: Int, pitch: Int, cell_height: Int, last_top: Int, target_top: Int }

fn Layout.new(frame: Frame, width: Int, generations: Int) -> Layout {
  margins = label_columns + 2 * edge_columns
  pitch = min((frame.columns - margins + 1) / width, max_pitch)
  spare_columns = frame.columns - margins - (width * pitch - 1)

  // One line is for the cursor, and one for the marks above the target.
  cell_height = (frame.rows - 2) / (generations + 2)
  target_top = frame.rows - cell_height
  Layout {
    left: spare_columns / 2 + label_columns + edge_columns,
    width,
    pitch,
    cell_height,
    last_top: target_top - 1 - cell_height,
    target_top,
  }
}

fn Layout.cell_left(self, column: Int) -> Int { @left + column * @pitch }

fn Layout.cell_center(self, column: Int) -> Int { @cell_left(column) + (@pitch - 2) / 2 }

fn Layout.middle_line(self, top: Int) -> Int { top + (@cell_height - 1) / 2 }

// Over the narrowest cells, two-digit numbers would run together, so every other one is left out.
fn Layout.has_room_to_number(self, column: Int) -> Bool {
  @pitch > 2 or column < 9 or column % 2 == 0
}

// What the latest flip changed is highlighted, down as far as its fan has spread.
pub fn draw(edit frame: Frame, game: Game) {
  automaton = game.puzzle.automaton
  layout = Layout(frame, automaton.width, automaton.generations)
  for depth in 0..=automaton.generations {
    top = 1 + depth * (layout.last_top - 1) / automaton.generations
    label = if depth == 0 { "start" } else { "{depth}" }
    draw_row(edit frame, layout, top, label, column => look_of(game, depth, column))
  }

  draw_row(edit frame, layout, layout.target_top, "target", column => {
    plain_look(is_on(game.puzzle.target, column), target_style)
  })

  draw_marks(edit frame, layout, game)
}

fn look_of(game: Game, depth: Int, column: Column) -> Look {
  automaton = game.puzzle.automaton
  on = is_on(automaton.generation(game.row, depth), column)
  if depth == 0 { return plain_look(on, start_style) }
  if depth == automaton.generations {
    if not is_on(game.misses(), column) { return plain_look(on, match_style) }
    return if on { :solid(miss_style) } else { :shaded(miss_style) }
  }

  was_on = is_on(automaton.generation(game.previous_row, depth), column)
  if on == was_on or depth > game.fan_depth { return plain_look(on, generation_style) }
  if on { :solid(changed_style) } else { :ring }
}

fn plain_look(on: Bool, style: Style) -> Look {
  if on { :solid(style) } else { :dot }
}

fn draw_row(edit frame: Frame, layout: Layout, top: Int, label: Str, look: fn(Column) -> Look) {
  middle = layout.middle_line(top)
  left = layout.left - edge_columns
  frame.put(left - label_columns, middle, label.pad_start(label_columns - 1), faint)
  frame.put(left, middle, left_edge, faint)
  frame.put(layout.cell_left(layout.width) - 1, middle, right_edge, faint)
  for column in 0..layout.width { draw_cell(edit frame, layout, top, column, look(column)) }
}

fn draw_cell(edit frame: Frame, layout: Layout, top: Int, column: Column, look: Look) {
  left = layout.cell_left(column)
  match look {
    :dot => frame.put(layout.cell_center(column), layout.middle_line(top), "·", faint)
    :ring => frame.put(layout.cell_center(column), layout.middle_line(top), "○", changed_style)
    :shaded(style) => for line in 0..layout.cell_height {
      frame.put(left, top + line, "░".repeat(layout.pitch - 1), style)
    }
    :solid(style) => for line in 0..layout.cell_height {
      frame.put(left, top + line, block(line, layout.cell_height).repeat(layout.pitch - 1), style)
    }
  }
}

// A solid cell stops short of its full height, which keeps it apart from the next generation.
fn block(line: Int, cell_height: Int) -> Str {
  if cell_height == 1 { "▇" } else if line + 1 < cell_height { "█" } else { "▀" }
}

// These are characters, so that they also show on a terminal without colors.
fn draw_marks(edit frame: Frame, layout: Layout, game: Game) {
  for column in 0..layout.width {
    center = layout.cell_center(column)
    if column == game.cursor {
      frame.put(center, 0, "▼", Style { bold: true })
    } else if layout.has_room_to_number(column) {
      frame.put(center, 0, "{column + 1}", faint)
    }

    if is_on(game.puzzle.locked, column) {
      style = Style { ..start_style, reverse: is_on(game.row, column) }
      frame.put(center, layout.middle_line(1), "#", style)
    }

    if is_on(game.misses(), column) { frame.put(center, layout.target_top - 1, "×", miss_style) }
  }
}
