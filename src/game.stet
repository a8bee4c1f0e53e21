// The player's attempt at one puzzle. This module knows nothing about the screen.
import ./hints { Hint, hint_for }
import ./puzzle { Puzzle }
import ./rows { Column, Row, flipped, is_on }

pub type Game {
  pub readonly puzzle: Puzzle,
  pub readonly row: Row,
  // The row before the latest flip.
  pub readonly previous_row: Row,
  pub readonly cursor: Column = 0,
  pub readonly hint: Hint? = none,
  pub readonly flips_made: Int = 0,
  pub readonly hints_taken: Int = 0,
}
  // Locked cells never change.
  claim (@row & @puzzle.locked) == (@puzzle.opening & @puzzle.locked)
  claim @puzzle.allows(@row)
  claim @cursor < @puzzle.automaton.width
  // A hint that's showing is never left over from an earlier row.
  claim @hint is none or @hint == hint_for(@puzzle, @row)

pub fn Game.new(puzzle: Puzzle) -> Game {
  Game { puzzle, row: puzzle.opening, previous_row: puzzle.opening }
}

pub fn Game.misses(self) -> Row { @puzzle.misses(@row) }

pub fn Game.is_won(self) -> Bool {
  claim result == (@puzzle.automaton.outcome(@row) == @puzzle.target)

  @misses() == 0
}

pub fn Game.move_left(edit self) {
  if @cursor > 0 { @cursor -= 1 }
}

pub fn Game.move_right(edit self) {
  if @cursor + 1 < @puzzle.automaton.width { @cursor += 1 }
}

// A solved puzzle takes no more flips, so that a stray key can't undo a win.
pub fn Game.flip(edit self) {
  claim @row
    == if (old self).is_won() or is_on(@puzzle.locked, @cursor) {
      old @row
    } else {
      flipped(old @row, @cursor)
    }

  claim @puzzle == old @puzzle and @cursor == old @cursor

  if @is_won() or not @puzzle.can_flip(@cursor) { return }
  @previous_row = @row
  @row = flipped(@row, @cursor)
  @hint = none
  @flips_made += 1
}

// Moves the cursor to the hinted cell. Asking again before a flip doesn't count as another hint.
pub fn Game.ask_for_hint(edit self) {
  claim @hint == hint_for(@puzzle, @row)
  claim if @hint is some(hint) { @cursor == hint.column }
  claim @puzzle == old @puzzle and @row == old @row

  hint = hint_for(@puzzle, @row) else return
  if @hint is none { @hints_taken += 1 }
  @hint = hint
  @cursor = hint.column
}

pub fn Game.restart(edit self) { self = Game(@puzzle) }
