// How a ball rolls over the ground, and when it drops into the cup.
import vectors { vec2 }
import ./ground { Ground, Vector, inches_per_foot, is_on_green }

pub const min_length = 9
pub const max_length = 15
pub const max_aim = 72
pub const min_strength = 24
pub const max_strength = 360

// How far the cup is from the ball, in feet. It's always straight ahead.
pub type Length = Int where min_length <= it <= max_length

// Inches to the right of the cup's center, or to its left if it's negative.
pub type Aim = Int where -max_aim <= it <= max_aim

// The inches that the ball would roll on level ground.
pub type Strength = Int where min_strength <= it <= max_strength

pub data Putt { aim: Aim, strength: Strength }

// The velocity is in feet a second.
pub data Ball { position: Vector, velocity: Vector }

// Where the ball is at each tick, from the strike on.
pub type Path = List<Ball> where it.size > 0

pub data Roll { path: Path, is_holed: Bool }

pub const ticks_per_second = 100
pub const tick_seconds = 1.0 / F64(ticks_per_second)

// These are in feet a second, each second. The friction is that of a green that runs 11 on a
// Stimpmeter. A rolling ball feels five sevenths of gravity, since the rest goes into its spin.
const friction = 1.64
pub const gravity = 32.17 * 5.0 / 7.0

const cup_radius = 2.125 / inches_per_foot

// A faster ball than this jumps the cup, even at its center.
const max_drop_speed = 4.3

pub fn cup_at(length: Length) -> Vector { vec2(0.0, F64(length)) }

pub fn roll(ground: Ground, length: Length, putt: Putt) -> Roll uses nothing {
  path = path_without_cup(ground, length, putt)
  match path.find_where(ball => drops(ball, cup_at(length))) {
    some(tick) => Roll { path: path[..tick + 1], is_holed: true }
    none => Roll { path, is_holed: false }
  }
}

// Follows the ball until it stops, or the rough around the green catches it.
pub fn path_without_cup(ground: Ground, length: Length, putt: Putt) -> Path uses nothing {
  line = vec2(F64(putt.aim) / inches_per_foot, F64(length))
  speed = (2.0 * friction * F64(putt.strength) / inches_per_foot).sqrt()
  var ball = Ball { position: vec2(0.0, 0.0), velocity: line.scale(speed / line.length()) }
  var path: List<Ball> = [ball]
  while ball.velocity.length() > 0.0 {
    ball = after_tick(ground, ball)
    path.push(ball)
  }

  path
}

fn after_tick(ground: Ground, ball: Ball) -> Ball {
  pulled = ball.velocity + ground.fall_at(ball.position).scale(gravity * tick_seconds)
  speed = pulled.length() - friction * tick_seconds
  if speed <= 0.0 or not is_on_green(ball.position) {
    return Ball { ..ball, velocity: vec2(0.0, 0.0) }
  }

  velocity = pulled.scale(speed / pulled.length())
  Ball { position: ball.position + velocity.scale(tick_seconds), velocity }
}

// Nearer the rim there's less of the cup to fall into, so the ball has to be slower.
fn drops(ball: Ball, cup: Vector) -> Bool {
  room = 1.0 - (ball.position - cup).length_squared() / (cup_radius * cup_radius)
  ball.velocity.length_squared() < max_drop_speed * max_drop_speed * room
}

pub fn resting_place(path: Path) -> Vector { path[path.size - 1].position }

// Returns the first tick at which the ball is level with the cup, or none if it never gets there.
pub fn tick_at_cup(path: Path, length: Length) -> Size? {
  path.find_where(ball => ball.position.y >= F64(length))
}
