// What a terminal sends for each key, and for the mouse.

pub const enter = "\r"
pub const tab = "\t"
pub const up = "\x1b[A"
pub const down = "\x1b[B"
pub const home = "\x1b[H"
pub const end = "\x1b[F"
pub const page_up = "\x1b[5~"
pub const page_down = "\x1b[6~"
pub const ctrl_c = "\x03"
pub const escape = "\x1b"

// Use this when another key follows at once, since the two can't then be read as Alt and that key.
pub const long_escape = "\x1b[27u"

// Columns and lines are counted from 0, as the screen's are.
pub fn mouse_down(column: Int, line: Int) -> Text { "\x1b[<0;{column + 1};{line + 1}M" }
pub fn mouse_up(column: Int, line: Int) -> Text { "\x1b[<0;{column + 1};{line + 1}m" }
pub fn wheel_down(column: Int, line: Int) -> Text { "\x1b[<65;{column + 1};{line + 1}M" }

// What an assistant can do at the keyboard, for tests that draw it at random.
pub table Key | typed: Str {
  visit       | enter
  group       | "g"
  raise       | "h"
  lower       | "l"
  leave       | "x"
  call_off    | "ry"
  next        | "n"
  done        | "d"
  explain     | "e"
  find_bo     | "/bo{enter}"
  add_zoe     | "/zoe{tab}{escape}"
  up          | up
  down        | down
  home        | home
  end         | end
}

pub type StudentKey = Key where it is :visit | :group | :raise | :lower | :leave | :call_off
pub type Arrow = Key where it is :up | :down | :home | :end
