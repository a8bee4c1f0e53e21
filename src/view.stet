// What the screen shows, and what each key does.
import extra/term_ui as ui
import extra/tui { Style }
import ./app { App, Reset }
import ./board
import ./chart
import ./game { Game }
import ./levels { last_level }

// The largest puzzle fits in this, along with every message.
pub const min_columns = 72
pub const min_rows = 20

pub const fan_step = 45ms

// `ui.key_help` would need two lines for these.
const key_help = "←→ move  space flip  h hint  r restart  n next  p back  d deal  q quit"

// Calls `save` once the keys have been handled, and before anything is drawn. That returns whether
// the game is saved.
pub fn show(edit app: App, save: fn(App) -> Bool) {
  ui.with_size((columns, rows) => {
    // This comes first, since a question takes the keys that are left.
    if is_letter_pressed('q') { ui.quit() }

    if columns < min_columns or rows < min_rows {
      ui.text("Enlarge the terminal to {min_columns} by {min_rows}, or press q to quit.")
    } else {
      if app.question is none { handle_keys(edit app) } else { handle_answer(edit app) }
      if app.game().is_fanning() and ui.every("fan", fan_step) { app.spread_fan() }
      is_saved = save(app)
      header(app, is_saved)
      board_and_chart(app.game())
      status_line(app)
      ui.label(key_help, style: Style { dim: true })
    }
  })
}

fn handle_keys(edit app: App) {
  if ui.is_pressed(:left) { app.move_left() }
  if ui.is_pressed(:right) { app.move_right() }
  if ui.is_pressed(:char(' ')) { app.flip() }
  if is_letter_pressed('h') { app.ask_for_hint() }
  if is_letter_pressed('r') { app.request(:restart) }
  if is_letter_pressed('n') { app.next_puzzle() }
  if is_letter_pressed('p') { app.previous_puzzle() }
  if is_letter_pressed('d') { app.request(:deal) }
}

fn handle_answer(edit app: App) {
  if is_letter_pressed('y') { app.answer_yes() }
  ui.on_event(event => {
    // Ctrl-C and Ctrl-Z are left for the event loop, which quits or suspends.
    is_answer = event is :key(_, _) and event is not :key(:char('c' | 'z'), :ctrl)
    if is_answer { app.answer_no() }
    is_answer
  })
}

// Accepts the capital too, so that Caps Lock makes no difference.
fn is_letter_pressed(letter: Char) -> Bool {
  ui.is_pressed(:char(letter)) or ui.is_pressed(:char(letter.upper_ascii()))
}

fn header(app: App, is_saved: Bool) {
  ui.row(() => {
    ui.label("Find the Starting Row", style: Style { bold: true })
    if not is_saved { ui.label("  NOT SAVED", style: Style { color: :red }) }
    ui.spacer()
    ui.label("Puzzle {app.level} of {last_level}, {app.solved_count()} solved")
  })
}

fn board_and_chart(game: Game) {
  ui.row(gap: 1, () => {
    ui.canvas((edit frame) => board.draw(edit frame, game))
    ui.panel("Rule {game.puzzle.automaton.rule}", width: :fit, () => {
      ui.canvas(width: :fixed(chart.columns), (edit frame) => chart.draw(edit frame, game))
    })
  })
}

fn status_line(app: App) {
  game = app.game()
  if app.question is some(reset) {
    ui.label(question_about(reset), style: Style { bold: true })
  } else if game.is_won() {
    effort = "{game.flips_made.with_noun("flip", "flips")} with {game.hints_taken.with_noun("hint", "hints")}"
    advice = if app.solved_count() == last_level {
      "That's all {last_level}! Press d for more."
    } else {
      "Press n for the next puzzle."
    }

    ui.label("Solved in {effort}. {advice}", style: board.match_style)
  } else if not game.puzzle.can_flip(game.cursor) {
    ui.label("Cell {game.cursor + 1} is locked, and can't be flipped.")
  } else if game.hint is some(hint) {
    flips = hint.flips_left.with_noun("flip", "flips")
    ui.label(
      "Hint: flip cell {hint.column + 1}. Your nearest solution is {flips} away.",
      style: Style { color: :magenta },
    )
  } else {
    misses = game.misses().count_ones().with_noun("cell misses", "cells miss")
    ui.label("{misses} the target. Flip cells in the top row until none is red.")
  }
}

table question_about(reset: Reset) -> Str {
  :restart => "Restart this puzzle? Press y to restart, or another key to keep it."
  :deal    => "Deal a new puzzle? Press y to deal, or another key to keep this one."
}
