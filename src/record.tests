import ./testing/keys { escape }
import ./testing/player { Player, panel_for }
import ./testing/samples { record_of_reads }

fn attempt(green: Number, outcome: Outcome) -> Attempt {
  Attempt { green, outcome, allowed: 10, needed: 20 }
}

test "an attempt that's added twice is counted once" {
  var record = Record()
  record.add("a", attempt(1, :short))
  record.add("b", attempt(1, :short))
  record.add("a", attempt(1, :short))
  expect Outcome.all.map(outcome => record.count(outcome)) == [0, 0, 0, 2]
}

test "the next green is the first that she hasn't played" {
  var record = Record()
  expect record.first_unplayed_green() == 1
  for green in [2, 1, 4, Int.max_value()] { record.add("{green}", attempt(green, :holed)) }
  expect record.first_unplayed_green() == 3
}

test "curve is measured toward the high side, whichever side that is" {
  (from_right, from_left) = (Green(2), Green(4))
  putt = rolling.Putt { aim: 6, strength: 24 }
  expect Attempt(from_right, Shot(from_right, putt))
    == Attempt { green: 2, outcome: :short, allowed: 6, needed: 18, stopped: -1 }
  expect Attempt(from_left, Shot(from_left, putt))
    == Attempt { green: 4, outcome: :short, allowed: -6, needed: 30, stopped: -5 }
}

test "a miss keeps how wide it passed, on either side, and no other putt has a width" {
  (number, aim, strength, wide) =
    each((1, 6, 168, some(3)), (2, 18, 228, some(6)), (1, 10, 168, none), (31, 12, 102, none))
  green = Green(number)
  expect Attempt(green, Shot(green, rolling.Putt { aim, strength })).wide == wide
}

test "a putt counts as it's struck, but the record is hidden until the ball stops" {
  var player = Player(4)
  expect not player.press("\r ").contains("record") and player.app.record.attempts.size == 1
  screen = player.press("\r")
  expect screen.contains("Your record: 1 putt") and screen.contains("Missed low 1")
}

test "whatever she presses, the record has one attempt for each strike" (choices: List<u8>) {
  keys = ["\r", "\r", " ", " ", escape, "w", "a", "s", "d", "n", "r", "v", "t", "f", "[", "]"]
  var player = Player(1), outcomes = List<Outcome>()
  for choice in choices.first_items(40) {
    was_aiming = player.app.stage is :aiming
    _ = player.press(keys[choice % keys.size])
    if was_aiming and player.app.stage is :rolling(struck, _) { outcomes.push(struck.outcome) }
    player.session.advance(40ms)
  }

  expect player.app.record.attempts.map((_, attempt) => attempt.outcome) == outcomes
}

// The claim that a strike is counted relies on its id being new.
test "no two strikes share an id, even for the same putt in different windows" {
  var ids = Set<Text>()
  for _ in 0..10 {
    var player = Player(1)
    _ = player.press("\r \rr".repeat(20))
    ids.extend(player.app.record.attempts.keys())
  }

  expect ids.size == 200
}

test "the record shows each count under its own name, and a mark for each read" {
  record = record_of_reads([
    (:short, 20),
    (:missed_low, 10),
    (:holed, 10),
    (:missed_high, 30),
    (:missed_low, 10),
    (:short, 10),
    (:missed_high, 30),
    (:missed_low, 10),
    (:short, 20),
    (:missed_low, 20),
  ])
  expect panel_for(record).ends_with(
    "Your record: 10 putts Holed 1 Missed high 2 Short 3 Missed low 4 ●▼●▲▼▼▲▼●● "
      + "No habit: too little curve (▼) on 4 of 10, too much (▲) on 2."
  )
}
