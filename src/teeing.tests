// Setting a tee by the keys, and what the screen then says of it.
import vectors { vec2 }
import ./green { Green, Number }
import ./player { Player, keys_to_line_up, review_of }
import ./rolling { Putt }

const escape = "\x1b"

// Plays the green's best putt from the stroll, and skips to its review.
fn Player.play_best(edit self) -> Text { @press(keys_to_line_up(@app, @app.green.best) + " \r") }

test "she has one tee, which costs no step and moves to where she stands" {
  var player = Player(7)
  expect player.press("wwwwwtwwwwt").contains("11 steps left")
  _ = player.press("d")
  expect player.screen().tees() == [vec2(0.0, 9.0)]
}

test "she can tell that her tee is set while she stands on it" {
  var player = Player(7)
  expect not player.press(each("", "www", "ad".repeat(10))).contains("Your tee is set")
  expect player.press("t").contains("Your tee is set") and player.screen().tees() == []
}

test "the hint says what the tee is for, and fits above her record" {
  var player = Player(7)
  _ = player.press(each("", "t", "ad".repeat(10) + "t"))
  words = player.screen().panel_words()
  expect words.contains("t to tee the spot where") and words.contains("will bend most.")
  expect words.ends_with("once you've played 5 greens.") and not words.contains("…")
  expect player.press("").contains("t set tee")
}

test "the chart shows her tee as she strolls, aims and reviews" {
  // These are on the ball's path, under the flag, on one of the review's arrows and behind the
  // ball.
  (walk, x, y) = each(("wwwww", 0, 5), ("w".repeat(14), 0, 14), ("dddwwww", 3, 4), ("ss", 0, -2))
  var player = Player(7)
  for keys in [walk + "ta", "\r", escape, keys_to_line_up(player.app, Green(7).best) + " \r"] {
    _ = player.press(keys)
    expect player.screen().tees() == [vec2(F64(x), F64(y))]
  }
}

test "the cup covers her tee, and the ball does for as long as it's there" {
  var at_cup = Player(7), at_ball = Player(7)
  _ = at_cup.press("w".repeat(13))
  for keys in ["tdd", "\r"] {
    _ = at_cup.press(keys)
    _ = at_ball.press(keys)
    expect at_cup.screen().at(vec2(0.0, 13.0)).glyph == 'O'
    expect at_ball.screen().at(vec2(0.0, 0.0)).glyph == '●'
  }

  _ = at_ball.press(" \r")
  expect at_ball.screen().tees() == [vec2(0.0, 0.0)]
}

test "t does nothing once she has left the stroll" {
  var player = Player(7)
  _ = player.press(each("www", "wtww"))
  for keys in ["\r", " ", "\r"] {
    before = player.press(keys)
    stroll = copy player.app.stroll
    expect player.press("t") == before and player.app.stroll == stroll
  }
}

test "a fresh stroll has no tee" {
  var player = Player(7)
  _ = player.press("wwwt")
  _ = player.play_best()
  expect not player.press(each("r", "n")).contains("Your tee is set")
  expect player.screen().tees() == []
}

test "a tee changes no roll, outcome or mark" (number: Number, putt: Putt, steps: u8) {
  var teed = Player(number), plain = review_of(number, putt)
  _ = teed.press("w".repeat(steps % 16) + "t" + keys_to_line_up(teed.app, putt) + " \r")
  expect teed.app.stage == plain.app.stage and teed.screen().marks() == plain.screen().marks()
}
