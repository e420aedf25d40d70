// Leafing through the greens with [ and ].
import ./green { Number }
import ./rolling { Putt }
import ./stroll
import ./testing/keys { escape }
import ./testing/player { Player }

const highest = 9223372036854775807

test "] takes her to the next number with a fresh stroll, and her putt counts there" {
  var player = Player(3)
  screen = player.press("wwwwwt]")
  expect screen.contains("Green 4, 13 ft to the cup") and screen.contains("20 steps left")
  expect player.app.stroll.feet == stroll.Spot { x: 0, y: 0 } and not screen.contains("\"")
  expect player.screen().tees() == [] and not screen.contains("Your tee is set")
  words = player.screen().panel_words()
  expect words.contains("Falls right 2%") and words.contains("Downhill 2%")
  expect words.contains("Your record: 0 putts")
  aiming = player.press("\r")
  expect aiming.contains("straight at the cup") and aiming.contains("▼ 14 ft on level ground")

  review = player.play(Putt { aim: -30, strength: 156 })
  expect player.review().outcome == "Holed" and review.contains("You set no tee.")
  expect player.app.record.attempts.map((_, attempt) => attempt.green) == [4]
  expect player.press("n").contains("Green 1,")
}

test "[ takes her to the number before, even with no steps left" {
  var player = Player(8)
  expect player.press("w".repeat(10) + "s".repeat(10)).contains(" 0 steps left")
  screen = player.press("[")
  expect screen.contains("Green 7, 13 ft to the cup") and screen.contains("20 steps left")
  expect player.press("[").contains("Green 6, 12 ft to the cup")
}

test "there's no leafing past the first green or the last" {
  (number, key) = each((1, "["), (highest, "]"))
  var player = Player(number)
  screen = player.press("wwt\rddw{escape}")
  before = copy player.app
  expect player.press(key) == screen and player.app == before
  expect screen.contains("18 steps left") and screen.contains("Your tee is set")
}

test "she can leaf to the first green and the last, and away from them" {
  (from, key, to) =
    each((2, "[", 1), (1, "]", 2), (highest - 1, "]", highest), (highest, "[", highest - 1))
  var player = Player(from)
  expect player.press(key).contains("Green {to},")
}

test "neither key does anything while she aims, watches or reviews" (number: Number) {
  var player = Player(number)
  for keys in ["wwt\r", " ", "\r", "f"] {
    screen = player.press(keys)
    before = copy player.app
    for key in ["[", "]"] { expect player.press(key) == screen and player.app == before }
  }
}

test "a green that she leafs past is unplayed, and one that she leafs back to isn't" {
  var player = Player(1)
  expect player.press("]]").contains("Green 3,")
  expect player.play(Putt { aim: 18, strength: 156 }).contains("It's in the cup!")
  expect player.press("n").contains("Green 1,")
  _ = player.play(Putt { aim: 0, strength: 180 })
  expect player.review().outcome == "Missed low"
  expect player.press("n").contains("Green 2,") and player.screen().marks() == "●▼"

  expect player.press("[").contains("Green 1,")
  _ = player.press("w".repeat(10) + "t")
  review = player.play(Putt { aim: 10, strength: 168 })
  expect player.review().outcome == "Holed"
  expect review.contains("Your tee was on it. Well chosen.")
  expect review.contains("Your record: 3 putts") and player.screen().marks() == "●▼"
  _ = player.press("f")
  expect player.screen().panel_words().ends_with("On it 0, early 0, late 0, aside 0")
}

test "her first putt on a green that she had strolled and left counts toward both habits" {
  var player = Player(7)
  _ = player.press("wwwwwt][t")
  _ = player.play_best()
  expect player.screen().marks() == "●"
  _ = player.press("f")
  expect player.screen().panel_words().ends_with("On it 1, early 0, late 0, aside 0")
}

test "leafing to a green that she hasn't strolled is the same as starting on it with her record" (
  number: Number,
  goes_higher: List<Bool>,
) {
  var player = Player(number), expected: Int = number, strolled = Set<Int>()
  _ = player.press("wt\rddw \rr")
  record = copy player.app.record
  for is_higher in goes_higher.first_items(6) {
    if expected == if is_higher { highest } else { 1 } { continue }
    strolled.add(expected)
    expected += if is_higher { 1 } else { -1 }
    _ = player.press("wdt\raas{escape}")
    _ = player.press(if is_higher { "]" } else { "[" })
    var started = Player(expected, record: record)
    expect player.app.green == started.app.green and player.app.record == record
    if strolled.has(expected) { continue }
    expect player.app.stroll == started.app.stroll and player.app.putt == started.app.putt
    expect player.screen() == started.screen()
  }
}

test "the stroll's key line names both keys, and fits" {
  var player = Player(1)
  expect player.screen().key_line()
    == "Arrows walk   t set tee   Enter take aim   [ ] leaf through greens   q quit"
}
