import ./green { Green, Number }
import ./rolling { Putt }
import ./testing/keys { down, escape, keys_to_line_up, left, right, up }
import ./testing/player { Player }

const level = Ground { fall: vec2(0.0, 0.0) }

test "she feels the slope to the nearest percent" {
  ground = Ground { fall: vec2(-0.016, 0.004) }
  expect Stroll.new(ground).felt == Tilt { right: -2, forward: 0 }
}

test "she stops when her steps run out" {
  var stroll = Stroll.new(level)
  for _ in 0..15 { stroll.step(level, :forward) }
  for _ in 0..15 { stroll.step(level, :left) }
  expect stroll.feet == Spot { x: -5, y: 15 } and stroll.steps_left() == 0
}

test "a step off the green is refused, and costs nothing" {
  var stroll = Stroll.new(level)
  for _ in 0..5 { stroll.step(level, :back) }
  expect stroll.feet == Spot { x: 0, y: -2 } and stroll.steps_left() == 18
}

test "what she feels matches the heights around her" (number: Number, walk: List<Direction>) {
  ground = Green.new(number).ground
  var stroll = Stroll.new(ground)
  for direction in walk {
    stroll.step(ground, direction)
    here = stroll.feet.point()
    for (way, felt) in [
      (vec2(0.1, 0.0), stroll.felt.right),
      (vec2(0.0, 0.1), stroll.felt.forward),
    ] {
      percent = (ground.height_at(here - way) - ground.height_at(here + way)) / 0.2 * 100.0
      expect (percent - F64(felt)).abs() < 0.51
    }
  }
}

test "a ball sets off curving the way that she feels the ground fall" (number: Number) {
  green = Green.new(number)
  felt = Stroll.new(green.ground).felt
  path = rolling.roll(green.ground, green.length, Putt { aim: 0, strength: 120 }).path
  percent = path[1].velocity.x / (rolling.gravity * rolling.tick_seconds) * 100.0
  expect (percent - F64(felt.right)).abs() < 0.52
}

test "arrows and letters walk, and the screen shows the tilt where she stands" {
  var player = Player(1)
  expect player.press("").contains("20 steps left")
  screen = player.press("{up}{up}wk{left}ahdsj")
  expect player.app.visit.stroll.feet == Spot { x: -2, y: 2 }
  expect screen.contains("10 steps left")
}

test "she's told when the stroll is over" {
  var player = Player(1)
  screen = player.press("ad".repeat(15))
  expect screen.contains("0 steps left") and screen.contains("end of your stroll")
}

test "the green's round corner refuses a step too" {
  var player = Player(3)
  expect player.press(down.repeat(2) + left.repeat(8)).contains("12 steps left")
  words = player.screen().panel_words()
  expect words.contains("Falls left 1%") and words.contains("Downhill 1%")
  expect player.press(up.repeat(11)).contains(" 1 step left")
}

test "going back to the stroll gives her no more steps" {
  var player = Player(1)
  expect player.press("www\rww{escape}").contains("17 steps left")
}

test "no walking key adds to her stroll once she has struck" {
  key = each(up, down, right, left, "w", "a", "s", "d", "h", "j", "k", "l")
  var player = Player(3), idle = Player(3)
  putt = "wwwww" + keys_to_line_up(player.app.visit.putt, Putt { aim: 18, strength: 156 }) + " "

  // These reach the roll, the usual page, the feet page and a second look at the roll.
  for keys in [putt, "\r", "f", "v", "\rf"] {
    _ = idle.press(keys)
    _ = player.press(keys + key.repeat(3))
    expect player.app.visit.stroll == idle.app.visit.stroll and player.screen() == idle.screen()
  }

  expect player.screen().feet_rows().filter(row => row.felt == "-").map(row => row.out)
    == [6, 7, 8, 9, 10, 11]
}
