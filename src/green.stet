// A numbered green: its ground, where its cup is, and the putt that holes it best.
import random
import ./ground { Ground, inches_per_foot }
import ./rolling { Aim, Length, Putt, Strength, cup_at, roll }

pub type Number = Int where it >= 1

// What one key press changes, in inches. The best putt keeps to these, so that it can be played.
pub const aim_step = 2
pub const strength_step = 6

// The best putt would stop this many feet past the cup, if the cup weren't there. It can't be
// exact, since a step of strength can be worth a foot downhill.
const best_overrun = 1
const overrun_tolerance = 0.75

// A green has to curve enough to be worth reading, and to have a clear high side at its cup.
const min_curve = 10
const max_curve = 48
const min_slope_across_cup = 0.005

pub table Side | sign: Int {
  left         | -1
  right        | 1
}

pub type Green {
  pub readonly number: Number,
  pub readonly ground: Ground,
  pub readonly length: Length,
  pub readonly best: Putt,
}
  // Every green is gentle, and is holed by a putt that the keys can choose.
  claim @ground.is_gentle()
  claim roll(@ground, @length, @best).is_holed and is_on_steps(@best)

  // If the cup weren't there, that putt would stop 3 to 21 inches past it.
  claim 0.25
    <= rolling.resting_place(rolling.path_without_cup(@ground, @length, @best)).y - F64(@length)
    <= 1.75

  // It allows 10 to 48 inches of curve, toward the side of the cup that's uphill.
  claim 10 <= @best.aim.abs() <= 48
  claim if @best.aim < 0 {
    @ground.fall_at(cup_at(@length)).x > 0.0
  } else {
    @ground.fall_at(cup_at(@length)).x < 0.0
  }

// The aim moves by 2 inches and the strength by 6.
pub spec fn is_on_steps(putt: Putt) -> Bool { putt.aim % 2 == 0 and putt.strength % 6 == 0 }

// Draws layouts until one is fair. The same number always gives the same green.
pub fn Green.new(number: Number) -> Green uses nothing {
  claim result.number == number

  var rng = random.new(number)
  loop {
    ground = Ground.random(edit rng)
    length = rng.between(rolling.min_length, rolling.max_length)
    proposed = propose_putt(ground, length) else continue
    if not is_fair(ground, length, proposed) { continue }
    best = settle_pace(ground, length, proposed) else continue
    return Green { number, ground, length, best }
  }
}

// The side that the ball curves away from, which is also the uphill side of the cup.
pub fn Green.high_side(self) -> Side {
  if @best.aim < 0 { :left } else { :right }
}

// The sign of that side, for claims. It asks the ground at the cup, and not the best putt.
pub spec fn Green.uphill_sign(self) -> Int {
  if @ground.fall_at(cup_at(@length)).x > 0.0 { -1 } else { 1 }
}

// Returns the inches by which a putt is aimed toward the high side.
pub fn Green.allowance(self, putt: Putt) -> Aim {
  claim result == if @high_side() is :right { putt.aim } else { -putt.aim }

  putt.aim * @high_side().sign
}

// The best putt if the green were level, which gives nothing away.
pub fn Green.level_putt(self) -> Putt { level_putt(@length) }

fn level_putt(length: Length) -> Putt { Putt { aim: 0, strength: (length + best_overrun) * 12 } }

fn is_fair(ground: Ground, length: Length, best: Putt) -> Bool {
  fall_to_right = ground.fall_at(cup_at(length)).x
  rise_to_high_side = if best.aim < 0 { fall_to_right } else { -fall_to_right }
  min_curve <= best.aim.abs() <= max_curve
    and rise_to_high_side >= min_slope_across_cup
    and roll(ground, length, best).is_holed
}

// Corrects a putt by each of its misses in turn, as a golfer would. It's only a proposal, since it
// may not settle on a putt that drops.
fn propose_putt(ground: Ground, length: Length) -> Putt? {
  claim if result is some(proposed) { is_on_steps(proposed) }

  var putt = level_putt(length)
  for _ in 0..8 {
    path = rolling.path_without_cup(ground, length, putt)
    at_cup = path[rolling.tick_at_cup(path, length) else path.size - 1].position
    overrun = rolling.resting_place(path).y - F64(length)
    putt = Putt {
      aim: try Aim.of(putt.aim - try in_steps(at_cup.x, aim_step)),
      strength: try Strength.of(
        putt.strength + try in_steps(F64(best_overrun) - overrun, strength_step)
      ),
    }
  }

  putt
}

// Downhill, the corrections can swing between too firm and too soft. So this returns a fair putt
// with good pace, which is the proposed one or else one step from it.
fn settle_pace(ground: Ground, length: Length, proposed: Putt) -> Putt? {
  claim if result is some(settled) {
    is_fair(ground, length, settled)
      and has_good_pace(ground, length, settled)
      and is_on_steps(settled) == is_on_steps(proposed)
  }

  for harder in [0, -1, 1] {
    for right in [0, -1, 1] {
      aim = Aim.of(proposed.aim + right * aim_step) else continue
      strength = Strength.of(proposed.strength + harder * strength_step) else continue
      putt = Putt { aim, strength }
      if is_fair(ground, length, putt) and has_good_pace(ground, length, putt) { return putt }
    }
  }

  none
}

fn has_good_pace(ground: Ground, length: Length, putt: Putt) -> Bool {
  overrun = rolling.resting_place(rolling.path_without_cup(ground, length, putt)).y - F64(length)
  F64(best_overrun) - overrun_tolerance <= overrun <= F64(best_overrun) + overrun_tolerance
}

// Converts feet to inches, rounded to a whole number of steps.
fn in_steps(feet: F64, step: Int) -> Int? {
  (try (feet * inches_per_foot / F64(step)).round().to_int()) * step
}
