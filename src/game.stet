// The player's attempt at one puzzle. This module knows nothing about the screen.
import ./automaton { Automaton }
import ./hints { Hint, hint_for }
import ./puzzle { Puzzle }
import ./rows { Column, Row, distance, flipped, is_on }

pub type Game {
  pub readonly puzzle: Puzzle,
  pub readonly row: Row,
  // The row before the latest flip.
  pub readonly previous_row: Row,
  // How many generations down that flip's changes have fanned. Before any flip, it's all of them.
  pub readonly fan_depth: Int,
  pub readonly cursor: Column = 0,
  pub readonly hint: Hint? = none,
  pub readonly flips_made: Int = 0,
  pub readonly hints_taken: Int = 0,
}
  // Locked cells never change, and no cell beyond the edge is ever on.
  claim @puzzle.allows(@row)
  claim @cursor < @puzzle.automaton.width
  claim 0 <= @fan_depth <= @puzzle.automaton.generations
  // The row never changes without a flip being counted, and the count fits the rows.
  claim could_flips_lead_to(@puzzle, @previous_row, @row, @flips_made)
  // At most one hint is counted for each row that the player has had.
  claim Int(@hint is not none) <= @hints_taken <= @flips_made + Int(@hint is not none)
  // A hint that's showing is never left over from an earlier row.
  claim @hint is none or @hint == hint_for(@puzzle, @row)
  claim every method { @puzzle == old @puzzle }
  // Whatever the player does, a win is only undone on purpose.
  claim every method except [restart] {
    if (old self).is_won() { @is_won() }
  }

pub fn Game.new(puzzle: Puzzle) -> Game {
  claim result.puzzle == puzzle and result.is_fresh()

  row = puzzle.opening
  Game { puzzle, row, previous_row: row, fan_depth: puzzle.automaton.generations }
}

// What's kept of a game between runs. Its level gives the automaton, and a hint is found again.
pub data SavedGame {
  target: Row,
  locked: Row,
  opening: Row,
  row: Row,
  previous_row: Row,
  cursor: Int,
  shows_hint: Bool,
  flips_made: Int,
  hints_taken: Int,
}

// No play could make more, and a count that's any nearer to an Int's limit might overflow.
pub const max_saved_flips = 1 << 62

pub fn Game.saved(self) -> SavedGame {
  SavedGame {
    target: @puzzle.target,
    locked: @puzzle.locked,
    opening: @puzzle.opening,
    row: @row,
    previous_row: @previous_row,
    cursor: @cursor,
    shows_hint: @hint is not none,
    flips_made: @flips_made,
    hints_taken: @hints_taken,
  }
}

// Returns none for what the rules forbid.
pub fn Game.restore(automaton: Automaton, saved: SavedGame) -> Game? {
  claim never panics
  claim if result is some(game) { game.puzzle.automaton == automaton and game.saved() == saved }
  claim every game: Game {
    if game.puzzle.automaton == automaton
        and game.saved() == saved
        and game.flips_made <= max_saved_flips {
      result is some(restored) and restored.is_resumed_from(game)
    }
  }

  SavedGame { row, previous_row, cursor, shows_hint, flips_made, hints_taken, .. } = saved
  puzzle = try Puzzle.restore(automaton, saved.target, saved.locked, saved.opening)
  is_possible = puzzle.allows(row)
    and 0 <= cursor < automaton.width
    and flips_made <= max_saved_flips
    and could_flips_lead_to(puzzle, previous_row, row, flips_made)
    and Int(shows_hint) <= hints_taken <= flips_made + Int(shows_hint)
  if not is_possible { return none }

  hint: Hint? = if shows_hint { try hint_for(puzzle, row) } else { none }
  fan_depth = automaton.generations
  Game { puzzle, row, previous_row, fan_depth, cursor, hint, flips_made, hints_taken }
}

// Returns whether this many flips could end with one from `previous_row` to `row`.
fn could_flips_lead_to(puzzle: Puzzle, previous_row: Row, row: Row, flips: Int) -> Bool {
  // Game's claim is only as strong as this function, so this pins down what the player relies on.
  claim if result { flips > 0 or (flips == 0 and row == puzzle.opening) }

  if flips <= 0 {
    return flips == 0 and row == puzzle.opening and previous_row == row
  }

  // The last flip changed one cell, in a row that hadn't won yet.
  puzzle.allows(previous_row)
    and not puzzle.is_reached_by(previous_row)
    and distance(previous_row, row) == 1
    // The flips before it were enough to reach that row from the opening.
    and distance(puzzle.opening, previous_row) < flips
    // Each flip goes one step toward the opening or away from it, so any spare ones come in pairs.
    and distance(puzzle.opening, row) % 2 == flips % 2
}

// One more flip takes the row one step toward the opening or away from it, so the count keeps up.
proof fn flips_lead_on(puzzle: Puzzle, previous_row: Row, row: Row, flips: Int, column: Column) {
  require could_flips_lead_to(puzzle, previous_row, row, flips) and flips < Int.max_value()
  require puzzle.allows(row) and not puzzle.is_reached_by(row)
  claim could_flips_lead_to(puzzle, row, flipped(row, column), flips + 1)

  spec away = distance(puzzle.opening, row)
  spec next = distance(puzzle.opening, flipped(row, column))
  prove next == away + 1 or next == away - 1
  prove away <= flips
}

// The board draws these cells in red.
pub fn Game.misses(self) -> Row {
  claim every column: Column {
    is_on(result, column)
      == (is_on(@puzzle.automaton.outcome(@row), column) != is_on(@puzzle.target, column))
  }

  @puzzle.misses(@row)
}

pub fn Game.is_won(self) -> Bool {
  claim result == (@puzzle.automaton.outcome(@row) == @puzzle.target)

  @misses() == 0
}

pub fn Game.move_left(edit self) {
  claim @is_after_move(old self, -1)

  if @cursor > 0 { @cursor -= 1 }
}

pub fn Game.move_right(edit self) {
  claim @is_after_move(old self, 1)

  if @cursor + 1 < @puzzle.automaton.width { @cursor += 1 }
}

// A solved puzzle takes no more flips, so that a stray key can't undo a win.
pub fn Game.flip(edit self) {
  claim @is_after_flip(old self)

  if @is_won() or not @puzzle.can_flip(@cursor) { return }
  @previous_row = @row
  @row = flipped(@row, @cursor)
  @fan_depth = 0
  @hint = none
  @flips_made += 1
  proof flips_lead_on(@puzzle, old @previous_row, old @row, old @flips_made, @cursor)
}

// Moves the cursor to the hinted cell. Asking again before a flip doesn't count as another hint.
pub fn Game.ask_for_hint(edit self) {
  claim @is_after_hint(old self)

  hint = hint_for(@puzzle, @row) else return
  if @hint is none { @hints_taken += 1 }
  @hint = hint
  @cursor = hint.column
}

pub fn Game.restart(edit self) {
  claim @is_fresh()

  self = Game(@puzzle)
}

pub fn Game.is_fanning(self) -> Bool { @fan_depth < @puzzle.automaton.generations }

pub fn Game.spread_fan(edit self) {
  claim @is_after_spread(old self)

  if @is_fanning() { @fan_depth += 1 }
}

// The rest says what each action does to a game, and what it leaves alone. App's claims use it too.

pub spec fn Game.is_fresh(self) -> Bool {
  @row == @puzzle.opening
    and @previous_row == @row
    and not @is_fanning()
    and @cursor == 0
    and @hint is none
    and @flips_made == 0
    and @hints_taken == 0
}

pub spec fn Game.is_after_move(self, before: Game, step: Int) -> Bool {
  @cursor == max(0, min(before.cursor + step, @puzzle.automaton.width - 1))
    and @has_flips_of(before)
    and @hint == before.hint
    and @hints_taken == before.hints_taken
}

pub spec fn Game.is_after_flip(self, before: Game) -> Bool {
  if before.is_won() or is_on(before.puzzle.locked, before.cursor) { return self == before }
  @row == flipped(before.row, before.cursor)
    and @previous_row == before.row
    and @fan_depth == 0
    and @flips_made == before.flips_made + 1
    and @hint is none
    and @puzzle == before.puzzle
    and @cursor == before.cursor
    and @hints_taken == before.hints_taken
}

pub spec fn Game.is_after_hint(self, before: Game) -> Bool {
  if before.is_won() { return self == before and @hint is none }
  @hint == hint_for(@puzzle, @row)
    and (@hint is some(hint) and @cursor == hint.column)
    and @hints_taken == before.hints_taken + Int(before.hint is none)
    and @has_flips_of(before)
}

pub spec fn Game.is_after_spread(self, before: Game) -> Bool {
  self == Game { ..before, fan_depth: min(before.fan_depth + 1, @puzzle.automaton.generations) }
}

pub spec fn Game.is_resumed_from(self, before: Game) -> Bool {
  self == Game { ..before, fan_depth: before.puzzle.automaton.generations }
}

pub spec fn Game.keeps_progress_of(self, before: Game) -> Bool {
  if before.flips_made == 0 { return true }
  @puzzle == before.puzzle
    and @flips_made >= before.flips_made
    and (@row == before.row or @flips_made > before.flips_made)
    and (@is_won() or not before.is_won())
}

spec fn Game.has_flips_of(self, before: Game) -> Bool {
  @puzzle == before.puzzle
    and @row == before.row
    and @previous_row == before.previous_row
    and @fan_depth == before.fan_depth
    and @flips_made == before.flips_made
}
