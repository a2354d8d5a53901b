// What a terminal sends for each key that isn't a character. The tests in src/ use these too.

pub const up = "\x1b[A"
pub const down = "\x1b[B"
pub const right = "\x1b[C"
pub const left = "\x1b[D"

pub const shift_up = "\x1b[1;2A"
pub const shift_down = "\x1b[1;2B"
pub const shift_right = "\x1b[1;2C"
pub const shift_left = "\x1b[1;2D"

pub const home = "\x1b[H"
pub const end = "\x1b[F"
pub const page_up = "\x1b[5~"
pub const page_down = "\x1b[6~"

pub const tab = "\t"
pub const shift_tab = "\x1b[Z"
pub const enter = "\r"
pub const escape = "\x1b"
pub const backspace = "\x7f"
pub const delete = "\x1b[3~"
pub const f1 = "\x1bOP"
pub const ctrl_c = "\x03"
pub const ctrl_s = "\x13"

pub fn alt(key: Str) -> Text { "{escape}{key}" }

// Text from the terminal's own clipboard.
pub fn paste_of(text: Str) -> Text { "\x1b[200~{text}\x1b[201~" }
