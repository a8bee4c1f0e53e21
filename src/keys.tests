// What the tests type, as a terminal sends it.

pub const left = "\x1b[D"
pub const right = "\x1b[C"
pub const escape = "\x1b"
pub const ctrl_c = "\x03"

// Two hints solve the first puzzle of seed 7, and the status line then says so.
pub const win = "h h "
pub const solved_in_two = "Solved in 2 flips with 2 hints. Press n for the next puzzle."
