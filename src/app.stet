// The trainer's state, and what the golfer can do to it. This module knows nothing about the
// screen.
import ./green { Green, Number }
import ./stroll { Direction, Stroll }

pub type App { pub readonly green: Green, pub readonly stroll: Stroll }

pub fn App.new(number: Number) -> App {
  green = Green.new(number)
  App { green, stroll: Stroll.new(green.ground) }
}

pub fn App.walk(edit self, direction: Direction) { @stroll.step(@green.ground, direction) }
