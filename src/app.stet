// The trainer's state, and what the golfer can do to it. This module knows nothing about the
// screen.
import ./green { Green, Number, aim_step, strength_step }
import ./rolling { Aim, Putt, Strength }
import ./shot { Shot }
import ./stroll { Direction, Stroll }

// While the ball rolls, `tick` is how far along its path the screen has got.
pub type Stage = walking | aiming | rolling(Shot, tick: Size) | reviewing(Shot)

// `putt` is the one that she's lining up.
pub type App {
  pub readonly green: Green,
  pub readonly stroll: Stroll,
  pub readonly putt: Putt,
  pub readonly stage: Stage = :walking,
}

pub fn App.new(number: Number) -> App {
  green = Green.new(number)
  App { green, stroll: Stroll.new(green.ground), putt: green.level_putt() }
}

// While she aims, left and right move the aim, and forward and back change the strength.
pub fn App.move(edit self, direction: Direction) {
  match @stage {
    :walking => @stroll.step(@green.ground, direction)
    :aiming => @putt = Putt {
      aim: Aim.of(@putt.aim + direction.x * aim_step) else @putt.aim,
      strength: Strength.of(@putt.strength + direction.y * strength_step) else @putt.strength,
    }
    :rolling(_, _) | :reviewing(_) => {}
  }
}

pub fn App.take_aim(edit self) {
  if @stage is :walking { @stage = :aiming }
}

pub fn App.walk_on(edit self) {
  if @stage is :aiming { @stage = :walking }
}

pub fn App.strike(edit self) {
  if @stage is :aiming { @stage = :rolling(Shot.new(@green, @putt), 0) }
}

pub fn App.roll_on(edit self, ticks: Size) {
  :rolling(shot, tick) = @stage else return
  @stage = if tick + ticks < shot.path.size {
    :rolling(shot, tick + ticks)
  } else {
    :reviewing(shot)
  }
}

pub fn App.skip_roll(edit self) {
  if @stage is :rolling(shot, _) { @stage = :reviewing(shot) }
}
