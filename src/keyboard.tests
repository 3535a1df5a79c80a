// What a terminal sends for the keys that the tests press.
pub const escape = "\x1b"
pub const ctrl_c = "\x03"
pub const ctrl_s = "\x13"
pub const ctrl_u = "\x15"
pub const ctrl_y = "\x19"
pub const backspace = "\x7f"
pub const up = "\x1b[A"
pub const down = "\x1b[B"
pub const right = "\x1b[C"
pub const left = "\x1b[D"

pub fn pasted(text: Str) -> Text { "\x1b[200~{text}\x1b[201~" }
