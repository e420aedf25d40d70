fn attempt(green: Number, outcome: Outcome) -> Attempt {
  Attempt { green, outcome, allowed: 10, needed: 20 }
}

test "an attempt that's added twice is counted once" {
  var record = Record()
  record.add("a", attempt(1, :short))
  record.add("b", attempt(1, :short))
  record.add("a", attempt(1, :short))
  expect Outcome.all.map(outcome => record.count(outcome)) == [0, 0, 0, 2]
}

test "the next green is the first that she hasn't played" {
  var record = Record()
  expect record.first_unplayed_green() == 1
  for green in [2, 1, 4, Int.max_value()] { record.add("{green}", attempt(green, :holed)) }
  expect record.first_unplayed_green() == 3
}

test "curve is measured toward the high side, whichever side that is" {
  (from_right, from_left) = (Green(2), Green(4))
  putt = rolling.Putt { aim: 6, strength: 24 }
  expect Attempt(from_right, Shot(from_right, putt))
    == Attempt { green: 2, outcome: :short, allowed: 6, needed: 18, stopped: -1 }
  expect Attempt(from_left, Shot(from_left, putt))
    == Attempt { green: 4, outcome: :short, allowed: -6, needed: 30, stopped: -5 }
}

test "a miss keeps how wide it passed, on either side, and no other putt has a width" {
  (number, aim, strength, wide) =
    each((1, 6, 168, some(3)), (2, 18, 228, some(6)), (1, 10, 168, none), (31, 12, 102, none))
  green = Green(number)
  expect Attempt(green, Shot(green, rolling.Putt { aim, strength })).wide == wide
}
