// What a terminal sends for the keys that aren't characters.

pub const up = "\x1b[A"
pub const down = "\x1b[B"
pub const right = "\x1b[C"
pub const backspace = "\x7f"
pub const escape = "\x1b"

// Put this just before a character.
pub const alt = "\x1b"

// This is Ctrl-U, which empties a field.
pub const clear = "\x15"
