// How one putt is judged: its line, which decides its mark, and its pace.
import ./green { Green }
import ./record { Attempt }
import ./shot { Shot }
import ./stroll { Spot }

// An aim within this many inches of the best one is as good, since that's half a cup. So is a ball
// that passes within this many of the cup's center.
const line_tolerance = 2

// A strength within this many inches of the best one is good pace.
const pace_tolerance = 6

// A line is unclear if her aim erred one way and her ball the other. A firm putt takes less curve
// and a soft one more, so its pace hid how good her read was.
pub type Line = good | unclear | too_little_curve | too_much_curve

pub type Pace = good | too_firm | too_soft

pub data Judgment { line: Line, pace: Pace }

pub fn judge(green: Green, shot: Shot) -> Judgment {
  line = line_of(Attempt.new(green, shot))
  Judgment { line, pace: pace_of(green, shot, line) }
}

// This goes by what her record keeps, so that a putt has the same mark in every sitting. One that
// drops was read well enough, even if it took another line than the best.
pub fn line_of(attempt: Attempt) -> Line {
  spec was_wide = attempt.wide is none or (attempt.wide is some(inches) and inches >= 3)
  spec stopped_high = attempt.stopped is some(inches) and inches >= 1
  spec stopped_low = attempt.stopped is some(inches) and inches <= -1
  claim (result is :too_little_curve)
    == (attempt.needed - attempt.allowed > 2
      and ((attempt.outcome is :short and not stopped_high)
        or (attempt.outcome is :missed_low and was_wide)))
  claim (result is :too_much_curve)
    == (attempt.allowed - attempt.needed > 2
      and ((attempt.outcome is :short and not stopped_low)
        or (attempt.outcome is :missed_high and was_wide)))

  // She's never sent farther the way that she missed.
  claim if attempt.outcome is :missed_high { result is not :too_little_curve }
  claim if attempt.outcome is :missed_low { result is not :too_much_curve }

  (aim_high, ball_high) = (attempt.allowed - attempt.needed, attempt.inches_high())
  if aim_high.abs() <= line_tolerance { return :good }
  if attempt.outcome is not :short and ball_high.abs() <= line_tolerance { return :good }
  if ball_high.sign() == -aim_high.sign() { return :unclear }
  if aim_high < 0 { :too_little_curve } else { :too_much_curve }
}

// Pace goes by the best putt's strength, and not by where her ball stopped. But if it hid her line,
// it wasn't good, however near the best it was.
fn pace_of(green: Green, shot: Shot, line: Line) -> Pace {
  extra = shot.putt.strength - green.best.strength
  if line is :unclear {
    return if extra > 0 and shot.outcome is not :short { :too_firm } else { :too_soft }
  }

  if extra.abs() <= pace_tolerance { :good } else if extra > 0 { :too_firm } else { :too_soft }
}

// However a putt fails to drop, its mark never sends her farther to the side where it ended.
pub proof fn no_mark_sends_her_the_wrong_way(green: Green, shot: Shot, teed: Spot?) {
  claim if Attempt.new(green, shot, teed) returns attempt {
    not (shot.ended_low() and line_of(attempt) is :too_much_curve)
      and not (shot.ended_high() and line_of(attempt) is :too_little_curve)
  }
}

pub proof fn a_tee_changes_no_mark(attempt: Attempt) {
  claim line_of(attempt) == line_of(Attempt { ..attempt, tee: none })
}
