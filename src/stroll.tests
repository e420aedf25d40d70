import ./green { Green, Number }
import ./rolling { Putt }

const level = Ground { fall: vec2(0.0, 0.0) }

test "she feels the slope to the nearest percent" {
  ground = Ground { fall: vec2(-0.016, 0.004) }
  expect Stroll.new(ground).felt == Tilt { right: -2, forward: 0 }
}

test "she stops when her steps run out" {
  var stroll = Stroll.new(level)
  for _ in 0..15 { stroll.step(level, :forward) }
  for _ in 0..15 { stroll.step(level, :left) }
  expect stroll.feet == Spot { x: -5, y: 15 } and stroll.steps_left() == 0
}

test "a step off the green is refused, and costs nothing" {
  var stroll = Stroll.new(level)
  for _ in 0..5 { stroll.step(level, :back) }
  expect stroll.feet == Spot { x: 0, y: -2 } and stroll.steps_left() == 18
}

test "what she feels matches the heights around her" (number: Number, walk: List<Direction>) {
  ground = Green.new(number).ground
  var stroll = Stroll.new(ground)
  for direction in walk {
    stroll.step(ground, direction)
    here = stroll.feet.point()
    for (way, felt) in [
      (vec2(0.1, 0.0), stroll.felt.right),
      (vec2(0.0, 0.1), stroll.felt.forward),
    ] {
      percent = (ground.height_at(here - way) - ground.height_at(here + way)) / 0.2 * 100.0
      expect (percent - F64(felt)).abs() < 0.51
    }
  }
}

test "a ball sets off curving the way that she feels the ground fall" (number: Number) {
  green = Green.new(number)
  felt = Stroll.new(green.ground).felt
  path = rolling.roll(green.ground, green.length, Putt { aim: 0, strength: 120 }).path
  percent = path[1].velocity.x / (rolling.gravity * rolling.tick_seconds) * 100.0
  expect (percent - F64(felt.right)).abs() < 0.52
}
