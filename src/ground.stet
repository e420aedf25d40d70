// The shape of a green: a tilted plane with a few mounds and hollows on it.
//
// Lengths are in feet. The ball starts at the origin, y runs toward the cup and x runs to the
// golfer's right. There's no sine or exponential here, since their last digits can differ between
// machines, and a green's number should mean the same ground everywhere.
import random { Rng }
import vectors { Vec2, vec2 }

pub type Vector = Vec2<F64>

pub const inches_per_foot = 12.0

pub fn whole_inches(feet: F64) -> Int {
  // Rounding never takes a ball to the other side of the cup.
  claim if feet > 0.0 { result >= 0 } else if feet < 0.0 { result <= 0 } else { result == 0 }

  (feet * inches_per_foot).round().to_int() else panic("the ball stays near the green")
}

// The green is a rectangle with rounded corners, and these are the outermost whole feet on it.
pub const half_width = 10
pub const near_edge = -2
pub const far_edge = 18
const corner_radius = 6.0

// No green is steeper than this at any whole foot. A ball would never stop on a slope of 7%.
const steepest_slope = 0.045
const mound_count = 7

// A negative height makes a hollow.
pub data Mound { center: Vector, radius: F64, height: F64 }

// `fall` points down the plane, and its length is the plane's drop in one foot.
pub data Ground { fall: Vector, mounds: List<Mound> = [] }

// Runs from 1 at the mound's center to 0 at its rim and beyond.
fn Mound.nearness(self, point: Vector) -> F64 {
  max(1.0 - (point - @center).length_squared() / (@radius * @radius), 0.0)
}

pub fn Ground.height_at(self, point: Vector) -> F64 {
  var height = -@fall.dot(point)
  for mound in @mounds {
    nearness = mound.nearness(point)
    height += mound.height * nearness * nearness * nearness
  }

  height
}

// Points straight downhill, and its length is the drop in one foot. Both the golfer's feet and the
// ball get the slope from here.
pub fn Ground.fall_at(self, point: Vector) -> Vector {
  var fall = @fall
  for mound in @mounds {
    nearness = mound.nearness(point)
    steepness = 6.0 * mound.height * nearness * nearness / (mound.radius * mound.radius)
    fall += (point - mound.center).scale(steepness)
  }

  fall
}

pub fn is_on_green(point: Vector) -> Bool {
  middle = F64(near_edge + far_edge) / 2.0
  straight_x = F64(half_width) + 0.5 - corner_radius
  straight_y = F64(far_edge) + 0.5 - middle - corner_radius
  into_corner =
    vec2(max(point.x.abs() - straight_x, 0.0), max((point.y - middle).abs() - straight_y, 0.0))
  into_corner.length() <= corner_radius
}

// Draws grounds until one is gentle.
pub fn Ground.random(edit rng: Rng) -> Ground {
  claim result.is_gentle()

  loop {
    var ground = Ground {
      fall: vec2(between(edit rng, -0.022, 0.022), between(edit rng, -0.016, 0.016)),
    }

    for _ in 0..mound_count { ground.mounds.push(random_mound(edit rng)) }
    if ground.is_gentle() { return ground }
  }
}

fn random_mound(edit rng: Rng) -> Mound {
  center = vec2(between(edit rng, -7.0, 7.0), between(edit rng, F64(near_edge), F64(far_edge)))
  radius = between(edit rng, 4.0, 8.0)

  // A mound's steepest slope is 1.7 times its height over its radius, so this makes it 1.4% to
  // 2.7%.
  height = radius * between(edit rng, 0.008, 0.016)
  Mound { center, radius, height: if rng.chance(0.5) { height } else { -height } }
}

fn between(edit rng: Rng, low: F64, high: F64) -> F64 { low + (high - low) * rng.float() }

pub fn Ground.is_gentle(self) -> Bool {
  claim if result {
    every y in -2..19 {
      every x in -10..11 { @slope_at(x, y) <= 0.045 }
    }
  }

  every y in near_edge..far_edge + 1 {
    every x in -half_width..half_width + 1 { @slope_at(x, y) <= steepest_slope }
  }
}

fn Ground.slope_at(self, x: Int, y: Int) -> F64 { @fall_at(vec2(F64(x), F64(y))).length() }
