// Setting a tee by the keys, and what the screen then says of it.
import vectors { vec2 }
import ./green { Green, Number }
import ./rolling { Putt }
import ./shot { Shot }
import ./testing/keys { escape, keys_to_play }
import ./testing/player { Player, review_of }

test "she has one tee, which costs no step and moves to where she stands" {
  var player = Player(7)
  expect player.press("wwwwwtwwwwt").contains("11 steps left")
  _ = player.press("d")
  expect player.screen().tees() == [vec2(0.0, 9.0)]
}

test "she can tell that her tee is set while she stands on it" {
  var player = Player(7)
  expect not player.press(each("", "www", "ad".repeat(10))).contains("Your tee is set")
  expect player.press("t").contains("Your tee is set") and player.screen().tees() == []
}

test "the hint says what the tee is for, and fits above her record" {
  var player = Player(7)
  _ = player.press(each("", "t", "ad".repeat(10) + "t"))
  words = player.screen().panel_words()
  expect words.contains("t to tee the spot where") and words.contains("will bend most.")
  expect words.ends_with("once you've played 5 greens.") and not words.contains("…")
  expect player.press("").contains("t set tee")
}

test "the chart shows her tee as she strolls, aims and reviews" {
  // These are on the ball's path, under the flag, on one of the review's arrows and behind the
  // ball.
  (walk, x, y) = each(("wwwww", 0, 5), ("w".repeat(14), 0, 14), ("dddwwww", 3, 4), ("ss", 0, -2))
  var player = Player(7)
  for keys in [walk + "ta", "\r", escape, keys_to_play(player.app.visit.putt, Green(7).best)] {
    _ = player.press(keys)
    expect player.screen().tees() == [vec2(F64(x), F64(y))]
  }
}

test "the cup covers her tee, and the ball does for as long as it's there" {
  var at_cup = Player(7), at_ball = Player(7)
  _ = at_cup.press("w".repeat(13))
  for keys in ["tdd", "\r"] {
    _ = at_cup.press(keys)
    _ = at_ball.press(keys)
    expect at_cup.screen().at(vec2(0.0, 13.0)).glyph == 'O'
    expect at_ball.screen().at(vec2(0.0, 0.0)).glyph == '●'
  }

  _ = at_ball.press(" \r")
  expect at_ball.screen().tees() == [vec2(0.0, 0.0)]
}

test "t does nothing once she has left the stroll" {
  var player = Player(7)
  _ = player.press(each("www", "wtww"))
  for keys in ["\r", " ", "\r"] {
    before = player.press(keys)
    stroll = copy player.app.visit.stroll
    expect player.press("t") == before and player.app.visit.stroll == stroll
  }
}

test "a fresh stroll has no tee" {
  var player = Player(7)
  _ = player.press("wwwt")
  _ = player.play_best()
  expect not player.press(each("r", "n")).contains("Your tee is set")
  expect player.screen().tees() == []
}

test "a tee changes no roll, outcome or mark" (number: Number, putt: Putt, steps: u8) {
  var teed = Player(number), plain = review_of(number, putt)
  _ = teed.press("w".repeat(steps % 16) + "t")
  _ = teed.play(putt)
  expect teed.app.stage == plain.app.stage and teed.screen().marks() == plain.screen().marks()
}

test "the review says so if she teed that stretch" {
  var player = Player(4)
  expect player.press("wwwwwwwtwww\raaaaaaa \r").contains("Your tee was on it.")
}

test "she can tee with no steps left" {
  var player = Player(7)
  expect player.press("w".repeat(13) + "s".repeat(7) + "t").contains(" 0 steps left")
  screen = player.play_best()
  expect screen.contains("You   14 in right, 12 ft 6 in") and screen.contains("It's in the cup!")
  expect player.review().tee == "Your tee was on it. Well chosen."
  expect player.screen().tees() == [vec2(0.0, 6.0)]
}

test "her tee is judged where it stood when she struck" {
  (keys, verdict) = each(
    ("wwwt", "Your tee was on it. Well chosen."),
    ("wwwwwdt", "Your tee was on it. Well chosen."),
    ("wwt", "Your tee was 1 ft too early."),
    ("st", "Your tee was 4 ft too early."),
    ("wwwwwwwt", "Your tee was 1 ft too late."),
    ("wwwwwaat", "Your tee was off to the side."),
    ("wwwwwtwwwwt", "Your tee was 3 ft too late."),
    ("w".repeat(13) + "\rt", "You set no tee."),
    ("wwaaaat", "Your tee was 1 ft too early."),
    ("wwwtwwwwww", "Your tee was on it. Well chosen."),
    ("wwt\r{escape}wwt", "Your tee was on it. Well chosen."),
  )
  var player = Player(7)
  _ = player.press(keys)
  _ = player.play_best()
  expect player.screen().bend_feet() == (3, 6) and player.review().tee == verdict
}

test "any tee's verdict follows from the feet that the review prints" (
  number: Number,
  putt: Putt,
  forward: u8,
  right: u8,
) {
  (x, y) = (Int(right % 5) - 2, Int(forward % 19) - 2)
  var player = Player(number)
  _ = player.press((if y < 0 { "s" } else { "w" }).repeat(y.abs()))
  _ = player.press((if x < 0 { "a" } else { "d" }).repeat(x.abs()) + "t")
  _ = player.play(each(putt, player.app.green.best))
  (first, last) = player.screen().bend_feet()
  stretch = Shot(Green(number), player.app.visit.putt).bend_path().map(ball => ball.position)
  expect "{first} {last}" == "{stretch[0].y.to_fixed(0)} {stretch[stretch.size - 1].y.to_fixed(0)}"
  expect player.review().tee
    == if y < first {
      "Your tee was {first - y} ft too early."
    } else if y > last {
      "Your tee was {y - last} ft too late."
    } else if stretch.all(point => (point - vec2(F64(x), F64(y))).length() > 1.0) {
      "Your tee was off to the side."
    } else {
      "Your tee was on it. Well chosen."
    }
}

test "a wide putt's stretch is counted toward the cup, as her tee is" {
  var player = Player(117)
  _ = player.press("w".repeat(11) + "d".repeat(6) + "t")
  screen = player.play(Putt { aim: 72, strength: 168 })
  expect Shot(Green(117), player.app.visit.putt).is_at_bend(vec2(6.0, 11.0))
  expect screen.contains("Bent most from 11 to 13 ft out")
  expect player.review().tee == "Your tee was on it. Well chosen."
  _ = player.press("f")
  expect player.screen().feet_rows().filter(row => row.is_marked).map(row => row.out)
    == [11, 12, 13]
}

test "of two stretches that bend the ball about equally, only the greater judges her tee" {
  (aim, feet, verdict) = each(
    (18, (1, 4), "Your tee was on it. Well chosen."),
    (20, (6, 9), "Your tee was 4 ft too early."),
  )
  var player = Player(39)
  _ = player.press("wwt")
  expect player.play(Putt { aim, strength: 156 }).contains("It's in the cup!")
  expect player.screen().bend_feet() == feet and player.review().tee == verdict
}

test "each end of the stretch is rounded to the nearest foot toward the cup" {
  (number, aim, strength, feet) = each((2, 18, 192, (8, 12)), (7, 14, 150, (3, 6)))
  expect Green(number).best == Putt { aim, strength }
  expect review_of(number, Putt { aim, strength }).screen().bend_feet() == feet
}
