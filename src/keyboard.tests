// What a terminal sends for each key that the tests press.
import ./helpers { Piece, joined }

pub const up = "\x1b[A"
pub const down = "\x1b[B"
pub const right = "\x1b[C"
pub const left = "\x1b[D"
pub const home = "\x1b[H"
pub const end = "\x1b[F"
pub const ctrl_home = "\x1b[1;5H"
pub const ctrl_end = "\x1b[1;5F"
pub const page_up = "\x1b[5~"
pub const page_down = "\x1b[6~"

pub const tab = "\t"
pub const shift_tab = "\x1b[Z"
pub const enter = "\r"
pub const backspace = "\x7f"
pub const delete = "\x1b[3~"

pub const ctrl_b = "\x02"
pub const ctrl_c = "\x03"
pub const ctrl_e = "\x05"
pub const ctrl_f = "\x06"
pub const ctrl_h = "\x08"
pub const ctrl_k = "\x0b"
pub const ctrl_l = "\x0c"
pub const ctrl_n = "\x0e"
pub const ctrl_o = "\x0f"
pub const ctrl_p = "\x10"
pub const ctrl_q = "\x11"
pub const ctrl_r = "\x12"
pub const ctrl_u = "\x15"
pub const ctrl_x = "\x18"
pub const ctrl_y = "\x19"
pub const ctrl_z = "\x1a"

// Marks the text as a paste, as most terminals do.
pub fn pasted(text: Str) -> Text { "\x1b[200~{text}\x1b[201~" }

// What a user might do, as the terminal sends it.
pub type Input = press(Keystroke) | type_piece(Piece) | paste(List<Piece>)

pub type Inputs = List<Input> where it.size <= 12

pub table Keystroke | bytes: Str {
  up                | up
  down              | down
  left              | left
  right             | right
  home              | home
  end               | end
  indent            | tab
  outdent           | shift_tab
  enter             | enter
  backspace         | backspace
  delete            | delete
  quote_mark        | "\""
  pull              | ctrl_p
  push              | ctrl_o
  unwrap            | ctrl_u
  keep              | ctrl_k
  spread            | ctrl_r
  next_hint         | ctrl_n
  fix               | ctrl_f
  undo              | ctrl_z
  redo              | ctrl_y
}

pub fn Input.bytes(self) -> Text {
  match self {
    :press(key) => key.bytes
    :type_piece(piece) => piece.text.replace("\n", enter)
    :paste(pieces) => pasted(joined(pieces))
  }
}
