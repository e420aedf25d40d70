import ./testing/samples { ground_of }

// Spreads two bytes over the whole green.
fn point_of(across: u8, along: u8) -> Vector {
  vec2(F64(across) / 255.0 * 21.0 - 10.5, F64(along) / 255.0 * 21.0 - 2.5)
}

test "the slope is the slope of the heights" (seed: Int, across: u8, along: u8) {
  ground = ground_of(seed)
  point = point_of(across, along)
  for way in [vec2(1.0, 0.0), vec2(0.0, 1.0)] {
    behind = ground.height_at(point - way.scale(0.001))
    ahead = ground.height_at(point + way.scale(0.001))
    expect ((behind - ahead) / 0.002 - ground.fall_at(point).dot(way)).abs() < 1e-7
  }
}

test "a ground is gentle between the whole feet too" (seed: Int, across: u8, along: u8) {
  expect ground_of(seed).fall_at(point_of(across, along)).length() < 0.05
}

test "a ground isn't just a plane" (seed: Int) {
  ground = ground_of(seed)
  expect ground.mounds.any(mound => {
    (ground.fall_at(mound.center + vec2(2.0, 0.0)) - ground.fall).length() > 0.005
  })
}

test "the green has straight sides and round corners" {
  expect is_on_green(vec2(0.0, 0.0)) and is_on_green(vec2(each(-10.0, 10.0), 8.0))
  expect is_on_green(vec2(0.0, 18.0)) and not is_on_green(vec2(0.0, 19.0))
  expect is_on_green(vec2(0.0, -2.0)) and not is_on_green(vec2(0.0, -3.0))
  expect not is_on_green(vec2(11.0, 8.0)) and not is_on_green(vec2(10.0, 18.0))
}
