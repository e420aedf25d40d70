// Leafing through the greens with [ and ], and coming back to a stroll that she left.
import ./green { Number }
import ./rolling { Putt }
import ./stroll { Direction }
import ./testing/keys { escape, key_for }
import ./testing/player { Player }
import ./visit { Visit }

const highest = 9223372036854775807
const out_and_back = "wwwwwwwwwwssssssssss"

test "] takes her to the next number with a fresh stroll, and her putt counts there" {
  var player = Player(3)
  screen = player.press("wwwwwt]")
  expect screen.contains("Green 4, 13 ft to the cup") and screen.contains("20 steps left")
  expect player.app.visit.stroll.feet == stroll.Spot { x: 0, y: 0 } and not screen.contains("\"")
  expect player.screen().tees() == [] and not screen.contains("Your tee is set")
  words = player.screen().panel_words()
  expect words.contains("Falls right 2%") and words.contains("Downhill 2%")
  expect words.contains("Your record: 0 putts")
  aiming = player.press("\r")
  expect aiming.contains("straight at the cup") and aiming.contains("▼ 14 ft on level ground")

  review = player.play(Putt { aim: -30, strength: 156 })
  expect player.review().outcome == "Holed" and review.contains("You set no tee.")
  expect player.app.record.attempts.map((_, attempt) => attempt.green) == [4]
  expect player.press("n").contains("Green 1,")
}

test "[ takes her to the number before, even with no steps left" {
  var player = Player(8)
  expect player.press("w".repeat(10) + "s".repeat(10)).contains(" 0 steps left")
  screen = player.press("[")
  expect screen.contains("Green 7, 13 ft to the cup") and screen.contains("20 steps left")
  expect player.press("[").contains("Green 6, 12 ft to the cup")
}

test "there's no leafing past the first green or the last" {
  (number, key) = each((1, "["), (highest, "]"))
  var player = Player(number)
  screen = player.press("wwt\rddw{escape}")
  before = copy player.app
  expect player.press(key) == screen and player.app == before
  expect screen.contains("18 steps left") and screen.contains("Your tee is set")
}

test "she can leaf to the first green and the last, and away from them" {
  (from, key, to) =
    each((2, "[", 1), (1, "]", 2), (highest - 1, "]", highest), (highest, "[", highest - 1))
  var player = Player(from)
  expect player.press(key).contains("Green {to},")
}

test "neither key does anything while she aims, watches or reviews" (number: Number) {
  var player = Player(number)
  for keys in ["wwt\r", " ", "\r", "f"] {
    screen = player.press(keys)
    before = copy player.app
    for key in ["[", "]"] { expect player.press(key) == screen and player.app == before }
  }
}

test "a green that she leafs past is unplayed, and one that she leafs back to isn't" {
  var player = Player(1)
  expect player.press("]]").contains("Green 3,")
  expect player.play(Putt { aim: 18, strength: 156 }).contains("It's in the cup!")
  expect player.press("n").contains("Green 1,")
  _ = player.play(Putt { aim: 0, strength: 180 })
  expect player.review().outcome == "Missed low"
  expect player.press("n").contains("Green 2,") and player.screen().marks() == "●▼"

  expect player.press("[").contains("Green 1,")
  _ = player.press("w".repeat(10) + "t")
  review = player.play(Putt { aim: 10, strength: 168 })
  expect player.review().outcome == "Holed"
  expect review.contains("Your tee was on it. Well chosen.")
  expect review.contains("Your record: 3 putts") and player.screen().marks() == "●▼"
  _ = player.press("f")
  expect player.screen().panel_words().ends_with("On it 0, early 0, late 0, aside 0")
}

test "her first putt on a green that she had strolled and left counts toward both habits" {
  var player = Player(7)
  _ = player.press("wwwwwt][t")
  _ = player.play_best()
  expect player.screen().marks() == "●"
  _ = player.press("f")
  expect player.screen().panel_words().ends_with("On it 1, early 0, late 0, aside 0")
}

test "leafing to a green that she hasn't strolled is the same as starting on it with her record" (
  number: Number,
  goes_higher: List<Bool>,
) {
  var player = Player(number), expected: Int = number, strolled = Set<Int>()
  _ = player.press("wt\rddw \rr")
  record = copy player.app.record
  for is_higher in goes_higher.first_items(6) {
    if expected == if is_higher { highest } else { 1 } { continue }
    strolled.add(expected)
    expected += if is_higher { 1 } else { -1 }
    _ = player.press("wdt\raas{escape}")
    _ = player.press(if is_higher { "]" } else { "[" })
    var started = Player(expected, record: record)
    expect player.app.green == started.app.green and player.app.record == record
    if strolled.has(expected) { continue }
    expect player.app.visit == started.app.visit
    expect player.screen() == started.screen()
  }
}

test "the stroll's key line names both keys, and fits" {
  var player = Player(1)
  expect player.screen().key_line()
    == "Arrows walk   t set tee   Enter take aim   [ ] leaf through greens   q quit"
}

test "each green that she leaves keeps its steps and its footprints" {
  var player = Player(3)
  _ = player.press(out_and_back)
  footprints = player.screen().footprints()
  away = player.press("]")
  expect away.contains("Green 4,") and away.contains("20 steps left")

  back = player.press("ww[")
  expect back.contains("Green 3,") and back.contains(" 0 steps left")
  expect footprints.size == 10 and player.screen().footprints() == footprints

  again = player.press("]")
  expect again.contains("Green 4,") and again.contains("18 steps left")
  expect again.contains("Your record: 0 putts")
}

test "she comes back to her spot, her tee and her putt, until she strikes it" {
  var player = Player(3)
  _ = player.press("wwwwwt")
  _ = player.line_up(Putt { aim: 18, strength: 156 })
  _ = player.press(escape)
  expect player.press("]]][[[").contains("15 steps left")
  words = player.screen().panel_words()
  expect words.contains("Falls left 3%") and words.contains("Uphill 2%")
  expect words.contains("Your tee is set")

  aiming = player.press("\r")
  expect aiming.contains("18 in right of the cup") and aiming.contains("▼ 13 ft on level ground")
  expect player.press(" \r").contains("Your tee was on it. Well chosen.")
  expect player.review().outcome == "Holed"
  _ = player.press("f")
  expect player.screen().feet_rows().filter(row => row.felt != "-").map(row => row.out)
    == [0, 1, 2, 3, 4, 5]

  expect player.press("n").contains("Green 1,")
  fresh = player.press("]]")
  expect fresh.contains("Green 3,") and fresh.contains("20 steps left")
  expect player.screen().footprints() == [] and player.screen().tees() == []
  expect not fresh.contains("Your tee is set")
}

test "a second try is kept too, and n comes back to a stroll as leafing does" {
  var player = Player(1)
  holing = Putt { aim: 18, strength: 192 }
  _ = player.press(out_and_back + "]")
  expect player.play(holing).contains("It's in the cup!")
  retry = player.press("rwww[]")
  expect retry.contains("Green 2,") and retry.contains("17 steps left")

  expect player.play(holing).contains("It's in the cup!")
  next = player.press("n")
  expect next.contains("Green 1,") and next.contains(" 0 steps left")
}

type Feet = Int where 1 <= it <= 12

// Each of these begins and ends in a stroll.
type Deed =
  | walk(Direction, Feet)
  | set_tee
  | line_up(Direction)
  | leaf_lower
  | leaf_higher
  | putt_and_try_again
  | putt_and_move_on

fn keys_for(deed: Deed) -> Text {
  match deed {
    :walk(direction, feet) => key_for(direction).repeat(feet)
    :set_tee => "t"
    :line_up(direction) => "\r" + key_for(direction) + escape
    :leaf_lower => "["
    :leaf_higher => "]"
    :putt_and_try_again => "\r \rr"
    :putt_and_move_on => "\r \rn"
  }
}

test "wherever she goes, a green is as she left it and has 20 steps between putts" (
  deeds: List<Deed>,
) {
  var player = Player(2), last_seen = Map<Int, Visit>(), walked = Map<Int, Int>()

  // She ends by looking in on the greens around her.
  tour = List.filled(3, Deed.leaf_lower) + List.filled(6, Deed.leaf_higher)
  for deed in deeds.first_items(30) + tour {
    for key in keys_for(deed).char_list() {
      (here, feet) = (Int(player.app.green.number), player.app.visit.stroll.feet)
      _ = player.press("{key}")
      if key == ' ' {
        last_seen.swap_remove(here)
        walked.swap_remove(here)
      }

      if player.app.stage is not :walking { continue }
      now = Int(player.app.green.number)
      if now != here {
        expect player.app.visit == (last_seen.get(now) else Player(now).app.visit)
      } else if deed is :walk(_, _) and player.app.visit.stroll.feet != feet {
        walked.increment(now)
      }

      last_seen[now] = player.app.visit
      expect player.app.visit.stroll.steps_left() == 20 - (walked.get(now) else 0) >= 0
    }
  }
}
