// What the review shows, and what it says of where the ball went. judging.tests has its advice.
import ./chart
import ./green { Green, Number }
import ./ground
import ./rolling { Aim, Putt }
import ./shot { Shot }
import ./testing/keys { left, up }
import ./testing/player { Player, review_of }
import ./testing/screen { Review, dotted_cells, inches_right }

test "the review shows the contours, the miss and the stretch that bent the ball" {
  var player = Player(4)
  expect dotted_cells(player.press("wwww")) == 0
  screen = player.press("\raaaaaaa \r")
  expect dotted_cells(screen) > 150
  expect screen.contains("Missed low") and screen.contains("10 in right, and 2 ft 4 in past.")
  expect screen.contains("You   14 in left, 14 ft") and screen.contains("Best  30 in left, 13 ft")
  expect screen.contains("Bent most from 6 to 9 ft out") and screen.contains("the ball 9 in right")
  expect screen.contains("Too little curve, too firm.")
  expect screen.contains("You set no tee.")

  // The ball is on row 19, so these are the rows from 9 to 6 feet out.
  rows = player.frame().runs()
  for row in 1..=chart.rows {
    is_marked = rows[row].any(run => run.style.reverse and run.text != "⠒⠒")
    expect is_marked == (10 <= row <= 13)
  }
}

test "the example in README.md runs as shown" {
  var player = Player(4)
  expect player.press("").contains("20 steps left")
  _ = player.press(up.repeat(7))
  expect player.screen().panel_words().contains("Falls right 4%")
  aiming = player.press("t\r" + left.repeat(7))
  expect aiming.contains("14 in left of the cup") and aiming.contains("14 ft on level ground")
  _ = player.press(" \r")
  shown = """
    Missed low
    10 in right, and 2 ft 4 in past.

    ⠒⠒ You   14 in left, 14 ft
    ⠒⠒ Best  30 in left, 13 ft
    Too little curve, too firm.

    ⠒⠒ Bent most from 6 to 9 ft out
    That took the ball 9 in right.
    Your tee was on it. Well chosen.
    """
  expect player.screen().panel().starts_with(shown) and player.screen().marks() == "▼"
}

test "any putt's review fits on the screen" (number: Number, putt: Putt) {
  var player = Player(number)
  screen = player.play(putt)
  expect player.app.stage is :reviewing(_, _) and not screen.contains("…")
}

test "the review names what the ball did on this green" (number: Number, putt: Putt) {
  green = Green(number)
  var player = review_of(number, each(putt, green.best))
  rolled = rolling.roll(green.ground, green.length, player.app.visit.putt)
  review = player.review()
  if rolled.is_holed {
    expect review.outcome == "Holed" and review.finish == "It's in the cup!"
    return
  }

  passing = rolled.path.first_where(ball => ball.position.y >= F64(green.length)) else {
    expect review.outcome == "Short" and review.finish.ends_with(" short.")
    return
  }

  is_downhill = passing.position.x * green.ground.fall_at(rolling.cup_at(green.length)).x > 0.0
  expect review.outcome == if is_downhill { "Missed low" } else { "Missed high" }
  if passing.position.x.abs() > 0.05 {
    expect review.finish.contains(
      if passing.position.x > 0.0 { " in right, " } else { " in left, " }
    )
  }
}

test "the review says where the ball finished" {
  (aim, strength, words) = each(
    (-30, 96, "2 in right, and 5 ft 3 in short."),
    (-30, 360, "22 in left, and into the rough."),
    (-10, 300, "Over the cup, and into the rough."),
  )
  expect review_of(4, Putt { aim, strength }).review().finish == words
}

// No putt on the first 1,500 greens has a longer line than this.
test "the longest words for a short putt fit the window" {
  expect review_of(1, Putt { aim: 64, strength: 42 }).review().finish
    == "15 in right, and 10 ft 10 in short."
}

test "a miss can be wider than any aim" {
  var player = Player(1851891174696837309)
  screen = player.play(Putt { aim: 48, strength: 180 })
  expect screen.contains("76 in right")
}

test "a ball that curls back from level with the cup isn't said to be past it" {
  review = review_of(130, Putt { aim: 70, strength: 192 }).review()
  expect review.outcome == "Missed low" and review.finish == "93 in right, and 1 in short."
}

test "a ball that the rough catches before it's level with the cup is said to be there" {
  review = review_of(585, Putt { aim: 72, strength: 222 }).review()
  expect review.outcome == "Short" and review.finish == "It ran wide, into the rough."
}

test "a short putt says how wide it stopped, unless that rounds to nothing" {
  var player = review_of(31, Putt { aim: 12, strength: 102 })
  expect player.review() == Review {
    outcome: "Short",
    finish: "37 in right, and 1 in short.",
    advice: "Too little curve, too soft.",
    marks: "▼",
  }

  review = review_of(1, Putt { aim: 12, strength: 144 }).review()
  expect review.outcome == "Short" and review.finish == "It stopped 1 ft 2 in short."
}

// Reads words such as "2 ft 4 in past." as inches beyond the cup.
fn inches_beyond(words: Str) -> Int {
  finish = (words.cut_text(", and ").1 else words).words().list()
  var inches = 0
  for at in 1..finish.size {
    number = finish[at - 1].to_int() else continue
    inches += if finish[at] == "ft" { 12 * number } else { number }
  }

  if words.ends_with(" short.") { -inches } else { inches }
}

// Few greens let a ball curl back, or reach the rough before it's level, as these two do.
test "the words say where any miss came to rest" (number: Number, any_aim: Aim) {
  green = Green(each(number, 130, 585))
  for aim in [any_aim, -72, 72] {
    for strength in 24..=360 by 6 {
      shot = Shot(green, Putt { aim, strength })
      if shot.outcome is :holed { continue }
      (words, rest) = (finish_words(green, shot), rolling.resting_place(shot.path))
      expect words.size <= 35  // the columns beside the chart, in a window of 80
      expect words.ends_with("into the rough.") == not ground.is_on_green(rest)
      if not ground.is_on_green(rest) { continue }

      (said, beyond) = (F64(inches_beyond(words)), (rest.y - F64(green.length)) * 12.0)
      expect (said < 0.0) == (beyond < 0.0) and (said - beyond).abs() <= 1.0

      // One that drew level with the cup is as wide as it was then.
      across =
        shot.path.first_where(ball => ball.position.y >= F64(green.length))?.position.x else rest.x
      expect (F64(inches_right(words)) - across * 12.0).abs() <= 0.5
    }
  }
}
