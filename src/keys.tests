// What the tests type, as a terminal sends it.

pub const left = "\x1b[D"
pub const right = "\x1b[C"
pub const escape = "\x1b"
pub const ctrl_c = "\x03"

// Two hints solve the first puzzle of seed 7, and the status line then says so.
pub const win = "h h "
pub const solved_in_two = "Solved in 2 flips with 2 hints. Press n for the next puzzle."

// The keys that generated tests draw from. The last two only say no to a question.
pub table Key | typed: Str {
  left_arrow  | left
  right_arrow | right
  space       | " "
  h           | "h"
  r           | "r"
  n           | "n"
  p           | "p"
  d           | "d"
  y           | "y"
  x           | "x"
  esc         | escape
}
