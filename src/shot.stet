// A putt that has been struck, and what there is to learn from it.
import ./green { Green }
import ./ground { Vector, whole_inches }
import ./rolling { Ball, Path, Putt, Roll, tick_at_cup }

pub table Outcome | title: Str {
  holed           | "Holed"
  missed_high     | "Missed high"
  missed_low      | "Missed low"
  short           | "Short"
}

// In feet.
const stretch_length = 3.0
const reach_of_feet = 1.0

// `inches_high` is where the ball ended, in whole inches from the cup toward its high side, so it's
// negative on the low side. A miss ends where it first draws level with the cup, a short putt where
// it stops, and a holed one at 0. `bend` is the stretch of the path that bent the ball most.
pub data Shot { putt: Putt, path: Path, outcome: Outcome, inches_high: Int, bend: Stretch }

// A stretch of a path, by its first and last ticks. `drift` is how many feet to the right its turn
// had moved the ball by the time that it reached the cup, or stopped short.
pub data Stretch { first: Size, last: Size, drift: F64 } where first <= last

pub fn Shot.new(green: Green, putt: Putt) -> Shot uses nothing {
  claim result.putt == putt
  claim identical(result.path, rolling.roll(green.ground, green.length, putt).path)
  claim (result.outcome is :holed) == rolling.roll(green.ground, green.length, putt).is_holed
  claim (result.outcome is :short)
    == (result.outcome is not :holed and not result.path.any(ball => is_level(green, ball)))

  // A miss is low just if it first draws level with the cup on the side that the ground falls to.
  claim if result.outcome is :missed_high | :missed_low {
    result.path.first_where(ball => is_level(green, ball)) is some(passing)
      and (result.outcome is :missed_low) == is_below_cup(green, passing)
      and result.inches_high == whole_inches(passing.position.x) * green.uphill_sign()
  }

  spec at_rest = result.path[result.path.size - 1]
  claim if result.outcome is :short {
    result.inches_high == whole_inches(at_rest.position.x) * green.uphill_sign()
  }

  claim if result.outcome is :holed { result.inches_high == 0 }
  claim if result.outcome is :missed_high { result.inches_high >= 0 }
  claim if result.outcome is :missed_low { result.inches_high <= 0 }

  rolled = rolling.roll(green.ground, green.length, putt)

  // What the ball does once it's past the cup has no bearing on the putt.
  end = tick_at_cup(rolled.path, green.length) else rolled.path.size - 1
  bend = greatest_bend(rolled.path[..end + 1])
  outcome = outcome_of(green, rolled)
  inches_right = if outcome is :holed { 0 } else { whole_inches(rolled.path[end].position.x) }
  inches_high = inches_right * green.high_side().sign
  Shot { putt, path: rolled.path, outcome, inches_high, bend }
}

spec fn is_level(green: Green, ball: Ball) -> Bool { ball.position.y >= F64(green.length) }

// This asks the ground at the cup, where the code goes by the side that the best putt is aimed to.
spec fn is_below_cup(green: Green, ball: Ball) -> Bool {
  fall_to_right = green.ground.fall_at(rolling.cup_at(green.length)).x
  (ball.position.x > 0.0 and fall_to_right > 0.0) or (ball.position.x < 0.0 and fall_to_right < 0.0)
}

// Whether the ball missed on the cup's downhill side, or stopped short there by an inch or more.
pub spec fn Shot.ended_low(self) -> Bool {
  @outcome is :missed_low or (@outcome is :short and @inches_high <= -1)
}

pub spec fn Shot.ended_high(self) -> Bool {
  @outcome is :missed_high or (@outcome is :short and @inches_high >= 1)
}

// A ball that runs over the very center of the cup counts as high, since it didn't fall away.
fn outcome_of(green: Green, rolled: Roll) -> Outcome {
  claim (result is :holed) == rolled.is_holed
  claim (result is :short)
    == (not rolled.is_holed and not rolled.path.any(ball => ball.position.y >= F64(green.length)))

  if rolled.is_holed { return :holed }
  tick = tick_at_cup(rolled.path, green.length) else return :short
  across = rolled.path[tick].position.x
  is_low = match green.high_side() {
    :left => across > 0.0
    :right => across < 0.0
  }

  if is_low { :missed_low } else { :missed_high }
}

// Finds the stretch that moved the ball farthest off its line by the end of the path. A turn moves
// it by its angle times the distance that's left to roll. Going by the angle alone would nearly
// always pick the last few feet, where the ball is slow and a turn hardly matters.
fn greatest_bend(path: Path) -> Stretch {
  // These are running totals, with an entry for each tick.
  var distances: List<F64> = [0.0], drifts: List<F64> = [0.0]
  for tick in 1..path.size {
    distances.push(distances[tick - 1] + (path[tick].position - path[tick - 1].position).length())
  }

  end = path.size - 1
  for tick in 1..path.size {
    turn_right = heading(path[tick]).cross(heading(path[tick - 1]))
    drifts.push(drifts[tick - 1] + turn_right * (distances[end] - distances[tick - 1]))
  }

  stretches = List.filled_by(path.size, first => {
    last =
      distances[..end].partition_point(distance => distance < distances[first] + stretch_length)
    Stretch { first, last, drift: drifts[last] - drifts[first] }
  })

  // The first is a candidate even if the whole path is shorter than a stretch.
  stretches
      .filter(stretch => stretch.first == 0 or stretch.last < end)
      .max_by(stretch => stretch.drift.abs())
    else panic("a path isn't empty")
}

fn heading(ball: Ball) -> Vector { ball.velocity.normalize_or_zero() }

pub fn Shot.bend_path(self) -> [Ball] { @path[@bend.first..@bend.last + 1] }

// Returns how many whole feet toward the cup that stretch begins and ends.
pub fn Shot.bend_feet(self) -> (Int, Int) {
  claim @path[@bend.first].position.y.round().to_int() == result.0
  claim @path[@bend.last].position.y.round().to_int() == result.1

  (whole_feet_out(@path[@bend.first]), whole_feet_out(@path[@bend.last]))
}

fn whole_feet_out(ball: Ball) -> Int {
  ball.position.y.round().to_int() else panic("the ball stays near the green")
}

// Returns whether someone who stood at this point would have felt the stretch that bent the ball.
pub fn Shot.is_at_bend(self, point: Vector) -> Bool {
  @bend_path().any(ball => (ball.position - point).length() <= reach_of_feet)
}
