// Lining up a putt by the keys, striking it and watching it roll.
import ./green { Number }
import ./rolling { Putt }
import ./testing/keys { escape, left, up }
import ./testing/player { Player }

test "the arrows set the aim and the strength, up to their limits" {
  var player = Player(1)
  screen = player.press("\r{left}{left}{up}")
  expect screen.contains("4 in left") and screen.contains("15 ft 6 in on level ground")
  _ = player.press("d".repeat(40) + "s".repeat(30))
  expect player.app.visit.putt == Putt { aim: 72, strength: 24 }
}

test "only Space strikes the ball, and only once she has taken aim" {
  var player = Player(1)
  _ = player.press(" \r\r\r")
  expect player.app.stage is :aiming
  expect player.press(" ").contains("Rolling")
}

test "the best putt is watched all the way into the cup" {
  var player = Player(1)
  _ = player.line_up(player.app.green.best)
  _ = player.press(" ")
  var screens = Set<Text>()
  while player.app.stage is :rolling(_, _) {
    player.session.advance(40ms)
    screens.add(player.press(""))
  }

  // The ball is seen on each row, and a row is a foot.
  expect screens.size > player.app.green.length and player.press("").contains("Holed")
}

test "the keys can hole any green, from wherever they were left" (number: Number, first: Putt) {
  var player = Player(number)
  _ = player.line_up(first)
  _ = player.press(escape)
  screen = player.play(player.app.green.best)
  expect screen.contains("It's in the cup!")
}
