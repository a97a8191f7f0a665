// What a terminal sends for each key, so that a test can press keys by name.
pub const enter = "\r"
pub const tab = "\t"
pub const shift_tab = "\x1b[Z"
pub const backspace = "\x7f"
pub const escape = "\x1b"
pub const insert = "\x1b[2~"
pub const delete = "\x1b[3~"

pub const up = "\x1b[A"
pub const down = "\x1b[B"
pub const right = "\x1b[C"
pub const left = "\x1b[D"
pub const home = "\x1b[H"
pub const end = "\x1b[F"
pub const page_up = "\x1b[5~"
pub const page_down = "\x1b[6~"

pub const f1 = "\x1bOP"
pub const f12 = "\x1b[24~"
pub const shift_down = "\x1b[1;2B"
pub const ctrl_up = "\x1b[1;5A"
pub const ctrl_right = "\x1b[1;5C"
pub const ctrl_left = "\x1b[1;5D"
pub const ctrl_delete = "\x1b[3;5~"

pub const ctrl_c = ctrl('c')
pub const ctrl_g = ctrl('g')
pub const ctrl_q = ctrl('q')
pub const ctrl_t = ctrl('t')
pub const ctrl_z = ctrl('z')

pub fn ctrl(letter: u8) -> Text { "{Char(letter & 0x1f)}" }
pub fn alt(key: Str) -> Text { "\x1b{key}" }
pub fn paste(text: Str) -> Text { "\x1b[200~{text}\x1b[201~" }

// The different bytes that terminals send for one key. The usual ones are first.
pub const spellings: List<List<Text>> = [
  [backspace, ctrl('h')],
  [enter, "\x1bOM"],
  [up, "\x1bOA"],
  [down, "\x1bOB"],
  [right, "\x1bOC"],
  [left, "\x1bOD"],
  [home, "\x1bOH", "\x1b[1~", "\x1b[7~"],
  [end, "\x1bOF", "\x1b[4~", "\x1b[8~"],
]
