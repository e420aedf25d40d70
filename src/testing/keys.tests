// What a terminal sends for her keys.
import ../rolling { Putt }
import ../stroll { Direction }

pub const escape = "\x1b"
pub const up = "\x1b[A"
pub const down = "\x1b[B"
pub const right = "\x1b[C"
pub const left = "\x1b[D"

pub table key_for(direction: Direction) -> Str {
  :forward => "w"
  :back    => "s"
  :left    => "a"
  :right   => "d"
}

// Returns the keys that take aim, and change the putt that's lined up from one to another.
pub fn keys_to_line_up(from: Putt, to: Putt) -> Text {
  (wider, harder) = ((to.aim - from.aim) / 2, (to.strength - from.strength) / 6)
  "\r"
    + (if wider < 0 { "a" } else { "d" }).repeat(wider.abs())
    + (if harder < 0 { "s" } else { "w" }).repeat(harder.abs())
}

// The same, and then those that strike it and skip to its review.
pub fn keys_to_play(from: Putt, to: Putt) -> Text { keys_to_line_up(from, to) + " \r" }
