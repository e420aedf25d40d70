// What the words beside the chart tell her about a putt.
import ./chart
import ./green { Green, Number }
import ./rolling { Putt }
import ./testing/player { Player, review_of }
import ./testing/screen { Review, dotted_cells }

test "the review shows the contours, the miss and the stretch that bent the ball" {
  var player = Player(4)
  expect dotted_cells(player.press("wwww")) == 0
  screen = player.press("\raaaaaaa \r")
  expect dotted_cells(screen) > 150
  expect screen.contains("Missed low") and screen.contains("10 in right, and 2 ft 4 in past.")
  expect screen.contains("You   14 in left, 14 ft") and screen.contains("Best  30 in left, 13 ft")
  expect screen.contains("Bent most from 6 to 9 ft out") and screen.contains("the ball 9 in right")
  expect screen.contains("Too little curve, too firm.")
  expect screen.contains("You set no tee.")

  // The ball is on row 19, so these are the rows from 9 to 6 feet out.
  rows = player.frame().runs()
  for row in 1..=chart.rows {
    is_marked = rows[row].any(run => run.style.reverse and run.text != "⠒⠒")
    expect is_marked == (10 <= row <= 13)
  }
}

test "any putt's review fits on the screen" (number: Number, putt: Putt) {
  var player = Player(number)
  screen = player.play(putt)
  expect player.app.stage is :reviewing(_, _) and not screen.contains("…")
}

test "the review names what the ball did on this green" (number: Number, putt: Putt) {
  green = Green(number)
  var player = review_of(number, each(putt, green.best))
  rolled = rolling.roll(green.ground, green.length, player.app.putt)
  review = player.review()
  if rolled.is_holed {
    expect review.outcome == "Holed" and review.finish == "It's in the cup!"
    return
  }

  passing = rolled.path.first_where(ball => ball.position.y >= F64(green.length)) else {
    expect review.outcome == "Short" and review.finish.ends_with(" short.")
    return
  }

  is_downhill = passing.position.x * green.ground.fall_at(rolling.cup_at(green.length)).x > 0.0
  expect review.outcome == if is_downhill { "Missed low" } else { "Missed high" }
  if passing.position.x.abs() > 0.05 {
    expect review.finish.contains(
      if passing.position.x > 0.0 { " in right, " } else { " in left, " }
    )
  }
}

test "the review says where the ball finished" {
  (aim, strength, words) = each(
    (-30, 96, "2 in right, and 5 ft 3 in short."),
    (-30, 360, "22 in left, and into the rough."),
    (-10, 300, "Over the cup, and into the rough."),
  )
  expect review_of(4, Putt { aim, strength }).review().finish == words
}

// No putt on the first 1,500 greens has a longer line than this.
test "the longest words for a short putt fit the window" {
  expect review_of(1, Putt { aim: 64, strength: 42 }).review().finish
    == "15 in right, and 10 ft 10 in short."
}

test "a miss can be wider than any aim" {
  var player = Player(1851891174696837309)
  screen = player.play(Putt { aim: 48, strength: 180 })
  expect screen.contains("76 in right")
}

test "a ball that curls back from level with the cup isn't said to be past it" {
  review = review_of(130, Putt { aim: 70, strength: 192 }).review()
  expect review.outcome == "Missed low" and review.finish == "93 in right, and 1 in short."
}

test "a ball that the rough catches before it's level with the cup is said to be there" {
  review = review_of(585, Putt { aim: 72, strength: 222 }).review()
  expect review.outcome == "Short" and review.finish == "It ran wide, into the rough."
}

// Green 4's best putt is 30 inches left, with a strength of 156.
test "the advice compares her curve and her pace with the best putt's" {
  (aim, strength, advice) = each(
    (-20, 162, "Too little curve, good pace."),
    (-20, 168, "Too little curve, too firm."),
    (-40, 150, "Too much curve, good pace."),
    (-40, 144, "Too much curve, too soft."),
    (-28, 120, "Good line, too soft."),
    (-32, 240, "Good line, too firm."),
    (-32, 162, "Very nearly."),
    (-30, 156, "Well read."),
  )
  expect review_of(4, Putt { aim, strength }).review().advice == advice
}

test "a putt that's aimed far off can stop short and be too firm" {
  review = review_of(109, Putt { aim: 72, strength: 108 }).review()
  expect review.finish == "59 in right, and 1 ft 7 in short."
  expect review.advice == "Too much curve, too firm."
}

// The best putts on greens 1, 2 and 4 are aimed 10 inches right, 18 right and 30 left.
test "a miss is blamed on her read only if her aim and her ball are both over 2 inches out" {
  (number, aim, strength, outcome, finish, advice, marks) = each(
    (2, 14, 198, "Missed low", "2 in left, and 1 ft 7 in past.", "Very nearly.", "●"),
    (1, 6, 168, "Missed low", "3 in left, and 11 in past.", "Too little curve, good pace.", "▼"),
    (
      4,
      -34,
      156,
      "Missed high",
      "4 in left, and 1 ft 1 in past.",
      "Too much curve, good pace.",
      "▲",
    ),
    (2, 18, 228, "Missed high", "6 in right, and 3 ft 7 in past.", "Good line, too firm.", "●"),
  )
  var player = review_of(number, Putt { aim, strength })
  expect player.review() == Review { outcome, finish, advice, marks }
}

// The best putts on greens 45 and 240 are 36 inches right at 10 ft, and 22 left at 14 ft 6 in.
test "a miss has a good line only if her aim or her ball is within 2 inches" {
  (number, aim, strength, outcome, finish, advice) = each(
    (45, 20, 342, "Missed high", "11 in right, and into the rough.", "Too firm to judge the line."),
    (45, 34, 342, "Missed high", "24 in right, and into the rough.", "Good line, too firm."),
    (45, 6, 330, "Missed low", "2 in left, and into the rough.", "Good line, too firm."),
    (240, -26, 162, "Missed low", "5 in right, and 1 in past.", "Too soft to judge the line."),
  )
  var player = review_of(number, Putt { aim, strength })
  expect player.review() == Review { outcome, finish, advice, marks: "●" }
}

test "a short putt says how wide it stopped, unless that rounds to nothing" {
  var player = review_of(31, Putt { aim: 12, strength: 102 })
  expect player.review() == Review {
    outcome: "Short",
    finish: "37 in right, and 1 in short.",
    advice: "Too little curve, too soft.",
    marks: "▼",
  }

  review = review_of(1, Putt { aim: 12, strength: 144 }).review()
  expect review.outcome == "Short" and review.finish == "It stopped 1 ft 2 in short."
}

// The high side of both greens is the right.
test "a short putt that stopped on the other side from her aim's error doesn't judge her line" {
  (number, aim, strength, finish) = each(
    (27, 22, 126, "3 in left, and 1 in short."),
    (5, 12, 36, "2 in right, and 9 ft 6 in short."),
  )
  var player = review_of(number, Putt { aim, strength })
  expect player.review()
    == Review { outcome: "Short", finish, advice: "Too soft to judge the line.", marks: "●" }
}

test "a short putt that stopped on neither side still goes by its aim" {
  var player = review_of(27, Putt { aim: 26, strength: 126 })
  expect player.review() == Review {
    outcome: "Short",
    finish: "It stopped 3 in short.",
    advice: "Too much curve, good pace.",
    marks: "▲",
  }
}
