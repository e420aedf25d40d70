// A numbered green: its ground, where its cup is, and the putt that holes it best.
import random
import ./ground { Ground, inches_per_foot }
import ./rolling { Aim, Length, Putt, Strength, cup_at, roll }

pub type Number = Int where it >= 1

// What one key press changes, in inches. The best putt keeps to these, so that it can be played.
pub const aim_step = 2
pub const strength_step = 6

// The best putt would stop this many feet past the cup, if the cup weren't there.
const best_overrun = 1

// A green has to curve enough to be worth reading, and to have a clear high side at its cup.
const min_curve = 10
const max_curve = 48
const min_slope_across_cup = 0.005

pub table Side | sign: Int {
  left         | -1
  right        | 1
}

pub type Green {
  pub readonly number: Number,
  pub readonly ground: Ground,
  pub readonly length: Length,
  pub readonly best: Putt,
}

// Draws layouts until one is fair. The same number always gives the same green.
pub fn Green.new(number: Number) -> Green uses nothing {
  claim result.number == number
  claim roll(result.ground, result.length, result.best).is_holed

  var rng = random.new(number)
  loop {
    ground = Ground.random(edit rng)
    length = rng.between(rolling.min_length, rolling.max_length)
    best = propose_putt(ground, length) else continue
    green = Green { number, ground, length, best }
    if green.is_fair() { return green }
  }
}

// The side that the ball curves away from, which is also the uphill side of the cup.
pub fn Green.high_side(self) -> Side {
  if @best.aim < 0 { :left } else { :right }
}

// Returns the inches by which a putt is aimed toward the high side.
pub fn Green.allowance(self, putt: Putt) -> Aim {
  claim result == if @high_side() is :right { putt.aim } else { -putt.aim }

  putt.aim * @high_side().sign
}

// The best putt if the green were level, which gives nothing away.
pub fn Green.level_putt(self) -> Putt { level_putt(@length) }

fn level_putt(length: Length) -> Putt { Putt { aim: 0, strength: (length + best_overrun) * 12 } }

fn Green.is_fair(self) -> Bool {
  rise_to_high_side = -@ground.fall_at(cup_at(@length)).x * F64(@high_side().sign)
  min_curve <= @allowance(@best) <= max_curve
    and rise_to_high_side >= min_slope_across_cup
    and roll(@ground, @length, @best).is_holed
}

// Corrects a putt by each of its misses in turn, as a golfer would. It's only a proposal, since it
// may not settle on a putt that drops.
fn propose_putt(ground: Ground, length: Length) -> Putt? {
  var putt = level_putt(length)
  for _ in 0..8 {
    path = rolling.path_without_cup(ground, length, putt)
    at_cup = path[rolling.tick_at_cup(path, length) else path.size - 1].position
    overrun = rolling.resting_place(path).y - F64(length)
    putt = Putt {
      aim: try Aim.of(putt.aim - try in_steps(at_cup.x, aim_step)),
      strength: try Strength.of(
        putt.strength + try in_steps(F64(best_overrun) - overrun, strength_step)
      ),
    }
  }

  putt
}

// Converts feet to inches, rounded to a whole number of steps.
fn in_steps(feet: F64, step: Int) -> Int? {
  (try (feet * inches_per_foot / F64(step)).round().to_int()) * step
}
