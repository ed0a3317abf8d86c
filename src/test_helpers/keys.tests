// The bytes that a terminal sends for each key. Tests write Tab and Enter as \t and \r.
pub const esc = "\x1b"
pub const backspace = "\x7f"
pub const delete = "\x1b[3~"
pub const up = "\x1b[A"
pub const down = "\x1b[B"
pub const right = "\x1b[C"
pub const left = "\x1b[D"
pub const page_up = "\x1b[5~"
pub const page_down = "\x1b[6~"
pub const shift_tab = "\x1b[Z"
pub const shift_up = "\x1b[1;2A"
pub const shift_down = "\x1b[1;2B"
pub const ctrl_a = "\x01"
pub const ctrl_c = "\x03"
pub const ctrl_g = "\x07"
pub const ctrl_h = "\x08"
pub const ctrl_n = "\x0e"
pub const ctrl_p = "\x10"
pub const ctrl_u = "\x15"
pub const ctrl_w = "\x17"
pub const ctrl_z = "\x1a"

pub fn paste(text: Str) -> Text { "\x1b[200~{text}\x1b[201~" }
