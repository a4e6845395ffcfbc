// What a terminal sends for each key that the tests press. Enter is "\r" and Tab is "\t".
pub const pin = "\x10"
pub const back = "\x02"
pub const forward = "\x06"
pub const look = "\x0f"
pub const save = "\x13"
pub const new_poem = "\x0e"
pub const list = "\x12"
pub const quit = "\x11"
pub const ctrl_c = "\x03"
pub const ctrl_j = "\n"

// A bare Esc needs a pause after it, or it's read with the next key, as Alt.
pub const escape = "\x1b[27u"
pub const bare_escape = "\x1b"

pub const backspace = "\x7f"
pub const alt_backspace = "\x1b\x7f"
pub const ctrl_h = "\x08"
pub const ctrl_w = "\x17"
pub const delete = "\x1b[3~"

pub const up = "\x1b[A"
pub const down = "\x1b[B"
pub const right = "\x1b[C"
pub const word_left = "\x1b[1;5D"
pub const word_right = "\x1b[1;5C"
pub const home = "\x1b[H"
pub const end = "\x1b[F"

pub const page_up = "\x1b[5~"
pub const page_down = "\x1b[6~"
pub const shift_left = "\x1b[1;2D"
pub const shift_right = "\x1b[1;2C"

pub fn paste(text: Str) -> Text { "\x1b[200~{text}\x1b[201~" }
