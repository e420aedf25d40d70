import ./testing/samples { ground_of }

fn plane(right: F64, forward: F64) -> Ground { Ground { fall: vec2(right, forward) } }

fn rest_after(ground: Ground, putt: Putt) -> Vector {
  resting_place(path_without_cup(ground, 12, putt))
}

test "on level ground, a ball rolls straight for as far as its strength says" {
  rest = rest_after(plane(0.0, 0.0), Putt { aim: 36, strength: 120 })
  expect (rest.length() - 10.0).abs() < 0.05
  expect (rest.x / rest.y - 3.0 / 12.0).abs() < 1e-9
}

test "a ball curves downhill, and rolls farther down a slope than up one" {
  putt = Putt { aim: 0, strength: 120 }
  expect rest_after(plane(0.02, 0.0), putt).x > 1.0
  expect rest_after(plane(-0.02, 0.0), putt).x < -1.0
  expect rest_after(plane(0.0, 0.02), putt).y > 13.0
  expect rest_after(plane(0.0, -0.02), putt).y < 8.0
}

test "a ball drops if it's over the cup and slow enough" {
  level = plane(0.0, 0.0)
  expect roll(level, 10, Putt { aim: 0, strength: each(120, 132, 180) }).is_holed
  expect roll(level, 10, Putt { aim: each(-2, 2), strength: 124 }).is_holed
  expect not roll(level, 10, Putt { aim: 0, strength: each(114, 204) }).is_holed
  expect not roll(level, 10, Putt { aim: 2, strength: 180 }).is_holed
  expect not roll(level, 10, Putt { aim: 3, strength: 124 }).is_holed
}

test "a holed ball's path ends in the cup" {
  rolled = roll(plane(0.0, 0.0), 10, Putt { aim: 0, strength: 150 })
  expect (resting_place(rolled.path) - cup_at(10)).length() < cup_radius
}

test "every ball comes to rest" (seed: Int, length: Length, putt: Putt) {
  path = path_without_cup(ground_of(seed), length, putt)
  expect path[path.size - 1].velocity == vec2(0.0, 0.0)
  expect path.size < 15 * ticks_per_second
}

test "the rough catches a ball that leaves the green" {
  rest = rest_after(plane(0.0, 0.02), Putt { aim: 0, strength: max_strength })
  expect 18.5 < rest.y < 18.7
}

// This ties the roll to the heights that the contours show, without using the slope.
test "a ball's energy is what height and friction leave it" (
  seed: Int,
  length: Length,
  putt: Putt,
) {
  ground = ground_of(seed)
  path = path_without_cup(ground, length, putt)
  var energy = friction * F64(putt.strength) / 12.0
  for tick in 1..path.size - 1 {
    (from, to) = (path[tick - 1].position, path[tick].position)
    energy += gravity * (ground.height_at(from) - ground.height_at(to))
    energy -= friction * (to - from).length()
    expect (path[tick].velocity.length_squared() / 2.0 - energy).abs() < 0.15
  }
}

test "a putt repeats its path, whatever came between" (seed: Int, putt: Putt, other: Putt) {
  first = roll(ground_of(seed), 12, putt)
  _ = roll(ground_of(seed), 12, other)
  expect roll(ground_of(seed), 12, putt) == first
}
