// Plays the view in a Session, which needs no terminal, and reads its screen back.
import extra/term_ui as ui
import extra/tui
import ./app { App }
import ./keys { Key, left, right }
import ./levels { Level }
import ./model
import ./screen { board_area, read_board, read_status }
import ./view { fan_step, min_columns, min_rows, show }

pub const restart_question = "Restart this puzzle? Press y to restart, or another key to keep it."
pub const deal_question = "Deal a new puzzle? Press y to deal, or another key to keep this one."

pub data Player { app: App, session: ui.Session }

pub fn Player.new(seed: Int = 1) -> Player { Player.of(App(seed)) }

pub fn Player.of(app: App, size: (Int, Int) = (min_columns, min_rows)) -> Player {
  Player { app, session: ui.Session.new(size) }
}

pub fn Player.look(edit self) -> tui.Frame {
  @session.render((edit provider) => with ui.View = edit provider { show(edit @app, _ => true) })
}

pub fn Player.board(edit self) -> model.Board { read_board(board_area(@look())) }

pub fn Player.status(edit self) -> Text { read_status(@look()) }

// Returns the text on the screen after these keys are typed.
pub fn Player.press(edit self, keys: Str) -> Text {
  @session.send_keys(keys)
  @look().text()
}

// Lets time pass until the screen stops changing.
pub fn Player.rest(edit self) {
  while @session.next_timeout() is some(wait) {
    @session.advance(wait)
    _ = @look()
  }
}

pub fn Player.look_after(edit self, keys: Str) -> List<List<tui.Run>> {
  _ = @press(keys)
  @rest()
  @look().runs()
}

pub fn Player.go_to(edit self, level: Level) {
  while @app.level != level { _ = @press("n") }
}

// What a generated test draws. Each test narrows this to the cases that it's about. Take a case
// whole, since one that's narrowed further is seldom drawn.
pub type Move =
  // These stay in the puzzle, and leave no question showing.
  | move_left
  | move_right
  | flip
  | hint
  | restart
  | deal
  | wait_one_step
  | rest
  // Single keys seldom make much progress, so these two take several.
  | follow_hint
  | solve
  | press(Key)
  | resize(extra_columns: u8, extra_rows: u8)
  | press_while_small(Key)
  // Stops the program, and starts it again from what it would have saved.
  | come_back

pub fn Player.make(edit self, move: Move) {
  match move {
    :move_left => @session.send_keys(left)
    :move_right => @session.send_keys(right)
    :flip => @session.send_keys(" ")
    :hint => @session.send_keys("h")
    :restart => @session.send_keys("ry")
    :deal => @session.send_keys("dy")
    :wait_one_step => @session.advance(fan_step)
    :rest => @rest()
    :follow_hint => @session.send_keys("h ")
    :solve => while not @app.game().is_won() { @make(:follow_hint) }
    :press(key) => @session.send_keys(key.typed)
    :resize(columns, rows) => @session.resize((min_columns + columns % 64, min_rows + rows % 32))
    :press_while_small(key) => {
      before = @look()
      @session.resize((min_columns - 1, min_rows))
      expect @press(key.typed).contains("Enlarge the terminal")
      @session.resize((before.columns, before.rows))
    }
    :come_back => self = Player.of(App.restore(@app.saved()) else panic("the game was refused"))
  }

  _ = @look()
}
