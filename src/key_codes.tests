// What a terminal sends for the keys that aren't characters.
pub const up_key = "\x1b[A"
pub const down_key = "\x1b[B"
pub const right_key = "\x1b[C"
pub const left_key = "\x1b[D"
pub const escape_key = "\x1b"
pub const backspace_key = "\x7f"
pub const delete_key = "\x1b[3~"
pub const ctrl_c = "\x03"
pub const ctrl_z = "\x1a"
