// The side tilt that the golfer felt, and the one that her ball met, so many feet toward the cup.
// Each is in whole percents, and is positive if the ground falls to her right.
import ./green { Green }
import ./shot { Shot }
import ./stroll { Stroll, tilt_at, tilt_under }
import ./rolling

// A Stroll keeps no earlier readings, so that it can't give the ground away. This asks the same
// ground again, where she stood.
pub fn felt(green: Green, stroll: Stroll, out: Int) -> Int? {
  spec spots = stroll.footprints + [stroll.feet]
  claim (result is none) == not spots.any(spot => spot.y == out)

  // Of the spots that far out it takes the nearest to the straight line, and on a tie the latest.
  claim every at, spot in spots {
    if spot.y == out and every other_at, other in spots {
      other.y != out or (spot.x.abs(), other_at) <= (other.x.abs(), at)
    } {
      result == tilt_at(green.ground, spot).right
    }
  }

  // She's never told that she felt what her feet didn't show.
  claim if result is some(percent) {
    spots.any(spot => spot.y == out and tilt_at(green.ground, spot).right == percent)
  }

  stood = stroll.footprints + [stroll.feet]
  var nearest: Size? = none
  for at, spot in stood {
    invariant if nearest is some(best) {
      best < at and stood[best].y == out and every other in 0..at {
        stood[other].y != out or (stood[best].x.abs(), other) <= (stood[other].x.abs(), best)
      }
    } else {
      every other in 0..at { stood[other].y != out }
    }

    if spot.y != out { continue }
    if nearest is some(best) and stood[best].x.abs() < spot.x.abs() { continue }
    nearest = at
  }

  tilt_at(green.ground, stood[try nearest]).right
}

pub fn met(green: Green, shot: Shot, out: Int) -> Int? {
  claim if shot.path.first_where(ball => ball.position.y >= F64(out)) is some(ball) {
    result == tilt_under(green.ground, ball.position).right
  } else if shot.outcome is :holed and out == green.length {
    result == tilt_under(green.ground, shot.path[shot.path.size - 1].position).right
  } else {
    result is none
  }

  passing = shot.path.first_where(ball => ball.position.y >= F64(out)) else {
    // A ball can drop before it's level with the cup's center.
    if shot.outcome is not :holed or out != green.length { return none }
    return tilt_under(green.ground, rolling.resting_place(shot.path)).right
  }

  tilt_under(green.ground, passing.position).right
}
