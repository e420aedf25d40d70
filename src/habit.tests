import ./rolling { Putt }
import ./shot { Outcome }
import ./testing/player { Player, panel_for }
import ./testing/samples { record_of_reads }

// Each letter is a putt that needed 20 inches, and got too Little, too Much or was Holed.
fn putt_of(green: Number, letter: u8) -> Attempt {
  match letter {
    'L' => Attempt { green, outcome: :missed_low, allowed: 10, needed: 20 }
    'M' => Attempt { green, outcome: :missed_high, allowed: 30, needed: 20 }
    else => Attempt { green, outcome: :holed, allowed: 14, needed: 20 }
  }
}

fn record_of(letters: Str) -> Record {
  var record = Record()
  for index, letter in letters.bytes { record.add("{index}", putt_of(index + 1, letter)) }
  record
}

fn habit_after(letters: Str) -> CurveHabit { curve_habit_in(latest_reads(record_of(letters))) }

test "a habit takes five reads, a majority, and twice as many as the opposite" {
  expect habit_after(each("", "LLLL")) == :too_few_reads
  expect habit_after(each("LLLLL", "LLLHH", "LLLLMM")) == :under_reads
  expect habit_after(each("MMMMM", "MMMHL", "MMMMLL")) == :over_reads
  expect habit_after(each("HHHHH", "LLLHHH", "LLLMM", "MMMLL", "MMMHHH")) == :balanced
}

test "she can lose a habit" {
  expect habit_after("L".repeat(50) + "H".repeat(9)) == :under_reads
  expect habit_after("L".repeat(50) + "H".repeat(10)) == :balanced
}

test "trying a green again, once she has seen it, doesn't hide a habit" {
  var record = record_of("LLLLL")
  for again in 0..30 { record.add("again {again}", putt_of(1 + again % 5, 'H')) }
  expect curve_habit_in(latest_reads(record)) == :under_reads
}

test "a golfer is told her habit" {
  (percent, verdict, advice) = each(
    (25, "Habit: too little curve (▼) on 6", "Too little curve, good pace."),
    (100, "No habit", "Well read."),
    (175, "Habit: too much curve (▲) on 6", "Too much curve, good pace."),
  )
  var player = Player(1), screen = ""
  for _ in 0..6 {
    _ = player.press("n")
    best = player.app.green.best
    putt = Putt { ..best, aim: best.aim * percent / 100 }
    screen = player.play(putt)
  }

  expect screen.contains(verdict) and screen.contains(advice) and not screen.contains("…")
  expect player.press("n").contains(verdict) and not player.press("").contains("…")
}

test "five firm putts that miss high aren't a habit of too little curve" {
  var player = Player(1)
  for (aim, strength, advice) in [
    (6, 228, "Good line, too firm."),  // Only this one passes within 2 inches.
    (14, 240, "Too firm to judge the line."),
    (14, 204, "Too firm to judge the line."),
    (-24, 192, "Too firm to judge the line."),
    (12, 210, "Too firm to judge the line."),
  ] {
    _ = player.press("n")
    _ = player.play(Putt { aim, strength })
    review = player.review()
    expect review.outcome == "Missed high" and review.advice == advice
  }

  expect player.screen()
    .panel_words()
    .ends_with(
      "Your record: 5 putts Holed 0 Missed high 5 Short 0 Missed low 0 ●●●●● "
        + "No habit: too little curve (▼) on 0 of 5, too much (▲) on 0."
    )
}

test "a habit is told with the number of greens that showed it" {
  (allowed, words) = each((10, "too little curve (▼)"), (30, "too much curve (▲)"))
  record = record_of_reads(
    List.filled_by(7, index => (Outcome.short, if index < 4 { allowed } else { 20 }))
  )
  expect panel_for(record).ends_with("Habit: {words} on 4 of your last 7 greens.")
}

test "the habit that's shown goes by her last 20 greens, and not by her second tries" {
  var record = Record()
  for green in 1..=25 {
    first = Attempt {
      green,
      outcome: :short,
      allowed: if green > 14 { 10 } else { 20 },
      needed: 20,
    }

    record.add("first {green}", first)
    record.add("second {green}", Attempt { ..first, outcome: :holed, allowed: 20 })
  }

  expect panel_for(record).ends_with(
    "●".repeat(9) + "▼".repeat(11) + " Habit: too little curve (▼) on 11 of your last 20 greens."
  )
}

test "a tee on a green that she has played is judged, but isn't counted" {
  var player = Player(7)
  _ = player.press("t")
  expect player.play_best().contains("Your tee was 3 ft too early.")
  expect not player.press("r").contains("Your tee is set")
  _ = player.press("wwwwwt")
  screen = player.play_best()
  expect screen.contains("Your tee was on it. Well chosen.")
  expect screen.contains("Your record: 2 putts")
  _ = player.press("f")
  expect player.screen().panel_words().ends_with("On it 0, early 1, late 0, aside 0")
}

test "a tee isn't counted on a green that she first played without one" {
  var player = Player(7)
  _ = player.press("\r \rrwwwwwt\r \rf")
  expect player.screen().panel_words().ends_with("On it 0, early 0, late 0, aside 0")
}

table verdict_for(letter: u8) -> Verdict? {
  'O'  => some(:on_it)
  'E'  => some(:early)
  'L'  => some(:late)
  'A'  => some(:aside)
  else => none
}

// Each letter is a first putt, whose tee was On it, Early, Late or Aside. She then plays green 1
// again, which adds no read, and this returns the last two lines of its feet page.
fn ending_after(letters: Str) -> List<Text> {
  var record = Record()
  for index, letter in letters.bytes {
    putt = Attempt { green: index + 1, outcome: :holed, allowed: 20, needed: 20 }
    record.add("{index}", Attempt { ..putt, tee: verdict_for(letter) })
  }

  var player = Player(1, record: record)
  _ = player.press("t\r \rf")
  player.screen().tee_record()
}

test "a habit takes five tees among her last 20 reads, and over half of those" {
  (letters, counts, habit) = each(
    ("EEEE---", "On it 0, early 4, late 0, aside 0", ""),
    ("E-E-E-LL---", "On it 0, early 3, late 2, aside 0", "Habit: you tee too early."),
    ("OLLLLAA", "On it 1, early 0, late 4, aside 2", "Habit: you tee too late."),
    ("AAAOE", "On it 1, early 1, late 0, aside 3", "Habit: you tee off to the side."),
    ("OOOOO", "On it 5, early 0, late 0, aside 0", ""),
    ("EEELAA", "On it 0, early 3, late 1, aside 2", ""),
    ("EEEEE" + "-".repeat(15), "On it 0, early 5, late 0, aside 0", "Habit: you tee too early."),
    ("EEEEE" + "-".repeat(16), "On it 0, early 4, late 0, aside 0", ""),
    ("OA".repeat(15), "On it 10, early 0, late 0, aside 10", ""),  // as long as the line can be
  )
  expect ending_after(letters) == [counts, habit]
}
