// Whether the golfer's tee was where the ball bent most.
import ./shot { Shot }
import ./stroll { Spot }

pub type Verdict = on_it | early | late | aside

// It goes by the whole feet that the review prints, so she can check it against them.
pub fn judge(tee: Spot, shot: Shot) -> Verdict {
  spec from = shot.bend_feet().0
  spec to = shot.bend_feet().1
  claim (result is :early) == (tee.y < from)
  claim (result is :late) == (tee.y >= from and tee.y > to)

  // She's praised just if it's also within a foot of where the ball really was on that stretch.
  claim (result is :on_it)
    == (from <= tee.y <= to
      and shot.bend_path().any(ball => (ball.position - tee.point()).length() <= 1.0))

  (first, last) = shot.bend_feet()
  if tee.y < first { return :early }
  if tee.y > last { return :late }
  if shot.is_at_bend(tee.point()) { :on_it } else { :aside }
}
