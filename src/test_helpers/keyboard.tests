// What a terminal sends for each key that has no character of its own. The tests write Enter as \r.

pub const up = "\x1b[A"
pub const down = "\x1b[B"
pub const right = "\x1b[C"
pub const left = "\x1b[D"
pub const home = "\x1b[H"
pub const end = "\x1b[F"
pub const page_up = "\x1b[5~"
pub const page_down = "\x1b[6~"
pub const tab = "\t"
pub const shift_tab = "\x1b[Z"
pub const delete = "\x1b[3~"
pub const backspace = "\x7f"
pub const ctrl_h = "\x08"
pub const ctrl_c = "\x03"
pub const escape = "\x1b"

// The program uses none of these.
pub const insert = "\x1b[2~"
pub const f1 = "\x1bOP"
pub const shift_down = "\x1b[b"
pub const ctrl_a = "\x01"
pub const ctrl_l = "\x0c"
pub const mouse_click = "\x1b[<0;9;9M\x1b[<0;9;9m"
pub const mouse_wheel = "\x1b[<65;9;9M"

pub fn pasted(text: Str) -> Text { "\x1b[200~{text}\x1b[201~" }
