// What a terminal sends for the keys that tests type.

pub const up = "\x1b[A"
pub const down = "\x1b[B"
pub const right = "\x1b[C"
pub const left = "\x1b[D"
pub const page_up = "\x1b[5~"
pub const page_down = "\x1b[6~"
pub const esc = "\x1b"
pub const backspace = "\x7f"
pub const ctrl_h = "\x08"
pub const ctrl_c = "\x03"

// The keys that make these moves, such as "f vvv": each group, and then Enter.
pub fn moves(groups: Str) -> Text { groups.replace(" ", "\r") + "\r" }
