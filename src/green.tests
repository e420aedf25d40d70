import vectors { vec2 }

test "every green is holed by a putt that the keys can choose" (number: Number) {
  green = Green.new(number)
  expect roll(green.ground, green.length, green.best).is_holed
  expect green.best.aim % aim_step == 0 and green.best.strength % strength_step == 0
}

test "the best putt would stop a little past the cup" (number: Number) {
  green = Green.new(number)
  rest = rolling.resting_place(rolling.path_without_cup(green.ground, green.length, green.best))
  expect 0.0 < rest.y - F64(green.length) < 2.0
}

test "the best putt has a foot to spare on a fast downhill green too" {
  green = Green.new(each(178, 6681, 40973, 76393, 4199655835165788380))
  rest = rolling.resting_place(rolling.path_without_cup(green.ground, green.length, green.best))
  expect 0.25 <= rest.y - F64(green.length) <= 1.75
}

test "the high side is the uphill side of the cup" (number: Number) {
  green = Green.new(number)
  cup = cup_at(green.length)
  aside = vec2(0.25 * F64(green.high_side().sign), 0.0)
  expect green.ground.height_at(cup + aside) > green.ground.height_at(cup - aside)
}

test "a number always gives the same green" (number: Number) {
  expect Green.new(number) == Green.new(number)
}

test "greens differ in length and in the way that they curve" {
  greens = List.filled_by(40, index => Green.new(index + 1))
  expect 12 <= greens.count(green => green.high_side() is :left) <= 28
  expect Set.of(greens.map(green => green.length)).size == 7
}

// A record names its greens by number, so a later version shouldn't change them unawares.
test "the first 300 greens have the cups and the best putts that they always had" {
  greens = List.filled_by(300, index => Green.new(index + 1))
  checksum = greens.sum(
    green => green.number * (green.length + 100 * green.best.aim + 10_000 * green.best.strength)
  )
  expect checksum == 74_333_383_866
}

test "the first 300 greens have the ground that they always had" {
  greens = List.filled_by(300, index => Green.new(index + 1))
  checksum = greens.sum(green => F64(green.number) * green.ground.height_at(cup_at(green.length)))
  expect checksum == 273.69943120253595
}
