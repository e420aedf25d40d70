// What a terminal sends for her keys.
import ../stroll { Direction }

pub const escape = "\x1b"
pub const up = "\x1b[A"
pub const down = "\x1b[B"
pub const right = "\x1b[C"
pub const left = "\x1b[D"

pub table key_for(direction: Direction) -> Str {
  :forward => "w"
  :back    => "s"
  :left    => "a"
  :right   => "d"
}
