// The golfer's walk before a putt. A Stroll holds nothing of the ground but the tilt where she
// stands, so a screen that's drawn from it can't give the contours away.
import vectors { vec2 }
import ./ground { Ground, Vector, is_on_green }

// Each step is a foot.
pub const max_steps = 20

// A place to stand, in whole feet from the ball.
pub data Spot { x: Int, y: Int }

pub fn Spot.point(self) -> Vector { vec2(F64(@x), F64(@y)) }

pub table Direction | x: Int | y: Int {
  forward           | 0      | 1
  back              | 0      | -1
  left              | -1     | 0
  right             | 1      | 0
}

pub fn Spot.toward(self, direction: Direction) -> Spot {
  Spot { x: @x + direction.x, y: @y + direction.y }
}

// How much the ground falls to her right and ahead of her. Feet can only tell whole percents.
pub data Tilt { right: Int, forward: Int }

pub fn tilt_at(ground: Ground, spot: Spot) -> Tilt { tilt_under(ground, spot.point()) }

pub fn tilt_under(ground: Ground, point: Vector) -> Tilt {
  fall = ground.fall_at(point)
  Tilt { right: whole_percent(fall.x), forward: whole_percent(fall.y) }
}

fn whole_percent(slope: F64) -> Int {
  (slope * 100.0).round().to_int() else panic("a green's slope is gentle")
}

// There's a footprint for each step, where she took it from. `tee` is where she says that the ball
// will bend most.
pub type Stroll {
  pub readonly feet: Spot,
  pub readonly felt: Tilt,
  pub readonly footprints: List<Spot> = [],
  pub readonly tee: Spot? = none,
}
  claim @footprints.size <= 20

// She begins at the ball.
pub fn Stroll.new(ground: Ground) -> Stroll {
  claim result.feet == Spot { x: 0, y: 0 } and result.steps_left() == max_steps
  claim result.felt == tilt_at(ground, result.feet) and result.tee is none

  feet = Spot { x: 0, y: 0 }
  Stroll { feet, felt: tilt_at(ground, feet) }
}

pub fn Stroll.steps_left(self) -> Int {
  claim result == 20 - @footprints.size

  max_steps - @footprints.size
}

// Does nothing if she has no steps left, or would leave the green.
pub fn Stroll.step(edit self, ground: Ground, direction: Direction) {
  claim if (old self).steps_left() > 0 and is_on_green((old @feet).toward(direction).point()) {
    @feet == (old @feet).toward(direction)
      and @footprints == old @footprints + [old @feet]
      and @felt == tilt_at(ground, @feet)
  } else {
    self == old self
  }

  // She pays for just as many feet as she moves.
  claim (old self).steps_left() - @steps_left()
    == (@feet.x - old @feet.x).abs() + (@feet.y - old @feet.y).abs()

  next = @feet.toward(direction)
  if @steps_left() == 0 or not is_on_green(next.point()) { return }
  @footprints.push(@feet)
  @feet = next
  @felt = tilt_at(ground, next)
}

// She has one tee, so this moves it if it's set already.
pub fn Stroll.set_tee(edit self) {
  claim self == Stroll { ..old self, tee: old @feet }

  @tee = @feet
}
