import ./green
import ./shot
import ./testing/keys { escape, left }
import ./testing/player { Player }

fn dotted_cells(screen: Str) -> Int { screen.char_list().count(char => char is '⠁'..='⣿') }

test "the review shows the contours, the miss and the stretch that bent the ball" {
  var player = Player(4)
  expect dotted_cells(player.press("wwww")) == 0
  screen = player.press("\raaaaaaa \r")
  expect dotted_cells(screen) > 150
  expect screen.contains("Missed low") and screen.contains("10 in right, and 2 ft 4 in past.")
  expect screen.contains("You   14 in left, 14 ft") and screen.contains("Best  30 in left, 13 ft")
  expect screen.contains("Bent most from 6 to 9 ft out") and screen.contains("the ball 9 in right")
  expect screen.contains("Too little curve, too firm.")
  expect screen.contains("You set no tee.")

  // The ball is on row 19, so these are the rows from 9 to 6 feet out.
  rows = player.frame().runs()
  for row in 1..=chart.rows {
    is_marked = rows[row].any(run => run.style.reverse and run.text != "⠒⠒")
    expect is_marked == (10 <= row <= 13)
  }
}

test "the review says so if she teed that stretch" {
  var player = Player(4)
  expect player.press("wwwwwwwtwww\raaaaaaa \r").contains("Your tee was on it.")
}

test "a miss can be wider than any aim" {
  var player = Player(1851891174696837309)
  screen = player.play(rolling.Putt { aim: 48, strength: 180 })
  expect screen.contains("76 in right")
}

test "any putt's review fits on the screen" (number: green.Number, putt: rolling.Putt) {
  var player = Player(number)
  screen = player.play(putt)
  expect player.app.stage is :reviewing(_, _) and not screen.contains("…")
}

test "a putt counts as it's struck, but the record is hidden until the ball stops" {
  var player = Player(4)
  expect not player.press("\r ").contains("record") and player.app.record.attempts.size == 1
  screen = player.press("\r")
  expect screen.contains("Your record: 1 putt") and screen.contains("Missed low 1")
}

test "watching again isn't an attempt, but trying again is, and takes the same path" {
  var player = Player(4)
  _ = player.press("ww\raaa \r")
  first = copy player.app.stage
  expect player.press("v \r").contains("1 putt")
  screen = player.press("r")
  expect screen.contains("20 steps left") and dotted_cells(screen) == 0
  expect player.press("ddd\r \r").contains("Missed low 2") and player.app.stage == first
}

test "n moves to a green that she hasn't played, but only after a putt" {
  var player = Player(2)
  expect player.press("n\rn").contains("Green 2,")
  expect player.press(" \rn").contains("Green 1,")
  expect player.press("\r \rn").contains("Green 3,")
}

test "a golfer is told her habit" {
  (percent, verdict, advice) = each(
    (25, "Habit: too little curve (▼) on 6", "Too little curve, good pace."),
    (100, "No habit", "Well read."),
    (175, "Habit: too much curve (▲) on 6", "Too much curve, good pace."),
  )
  var player = Player(1), screen = ""
  for _ in 0..6 {
    _ = player.press("n")
    best = player.app.green.best
    putt = rolling.Putt { ..best, aim: best.aim * percent / 100 }
    screen = player.play(putt)
  }

  expect screen.contains(verdict) and screen.contains(advice) and not screen.contains("…")
  expect player.press("n").contains(verdict) and not player.press("").contains("…")
}

test "whatever she presses, the record has one attempt for each strike" (choices: List<u8>) {
  keys = ["\r", "\r", " ", " ", escape, "w", "a", "s", "d", "n", "r", "v", "t", "f", "[", "]"]
  var player = Player(1), outcomes = List<shot.Outcome>()
  for choice in choices.first_items(40) {
    was_aiming = player.app.stage is :aiming
    _ = player.press(keys[choice % keys.size])
    if was_aiming and player.app.stage is :rolling(struck, _) { outcomes.push(struck.outcome) }
    player.session.advance(40ms)
  }

  expect player.app.record.attempts.map((_, attempt) => attempt.outcome) == outcomes
}

// The claim that a strike is counted relies on its id being new.
test "no two strikes share an id, even for the same putt in different windows" {
  var ids = Set<Text>()
  for _ in 0..10 {
    var player = Player(1)
    _ = player.press("\r \rr".repeat(20))
    ids.extend(player.app.record.attempts.keys())
  }

  expect ids.size == 200
}

test "a window that's too small says so, and only q works" {
  var player = Player(1, (79, 24))
  expect player.press("w").contains("at least 80 by 24") and player.app.stroll.steps_left() == 20
  _ = player.press("q")
  expect player.session.has_quit()
}

test "a screen of any size can be drawn" (columns: u8, rows: u8) {
  var player = Player(1, (Int(columns), Int(rows)))
  _ = player.press("w")
}
