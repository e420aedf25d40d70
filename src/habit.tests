import ./rolling { Putt }
import ./testing/player { Player }

// Each letter is a putt that needed 20 inches, and got too Little, too Much or was Holed.
fn putt_of(green: Number, letter: u8) -> Attempt {
  match letter {
    'L' => Attempt { green, outcome: :missed_low, allowed: 10, needed: 20 }
    'M' => Attempt { green, outcome: :missed_high, allowed: 30, needed: 20 }
    else => Attempt { green, outcome: :holed, allowed: 14, needed: 20 }
  }
}

fn record_of(letters: Str) -> Record {
  var record = Record()
  for index, letter in letters.bytes { record.add("{index}", putt_of(index + 1, letter)) }
  record
}

fn habit_after(letters: Str) -> Habit { habit_in(latest_reads(record_of(letters))) }

test "a habit takes five reads, a majority, and twice as many as the opposite" {
  expect habit_after(each("", "LLLL")) == :too_early
  expect habit_after(each("LLLLL", "LLLHH", "LLLLMM")) == :under_reads
  expect habit_after(each("MMMMM", "MMMHL", "MMMMLL")) == :over_reads
  expect habit_after(each("HHHHH", "LLLHHH", "LLLMM", "MMMLL", "MMMHHH")) == :balanced
}

test "she can lose a habit" {
  expect habit_after("L".repeat(50) + "H".repeat(9)) == :under_reads
  expect habit_after("L".repeat(50) + "H".repeat(10)) == :balanced
}

test "trying a green again, once she has seen it, doesn't hide a habit" {
  var record = record_of("LLLLL")
  for again in 0..30 { record.add("again {again}", putt_of(1 + again % 5, 'H')) }
  expect habit_in(latest_reads(record)) == :under_reads
}

test "a short putt from an older record is judged by its aim" {
  short = Attempt { green: 1, outcome: :short, allowed: 0, needed: 20 }
  expect reading(Attempt { ..short, allowed: each(-20, 16) }) == :too_little
  expect reading(Attempt { ..short, allowed: each(18, 22) }) == :about_right
  expect reading(Attempt { ..short, allowed: 24 }) == :too_much
}

test "a short putt isn't blamed if it stopped an inch or more to the other side" {
  (allowed, way, blame) = each((16, -1, Reading.too_little), (24, 1, Reading.too_much))
  short = Attempt { green: 1, outcome: :short, allowed, needed: 20 }
  expect reading(Attempt { ..short, stopped: way * each(0, 1, 120) }) == blame
  expect reading(Attempt { ..short, stopped: way * each(-1, -120) }) == :about_right
}

test "a miss has to pass 3 inches wide to be blamed on her read, and an older one did" {
  (letter, blame) = each(('L', Reading.too_little), ('M', Reading.too_much))
  miss = putt_of(1, u8(letter))
  expect reading(Attempt { ..miss, wide: each(0, 2) }) == :about_right
  expect reading(Attempt { ..miss, wide: each(some(3), none) }) == blame
}

test "a golfer is told her habit" {
  (percent, verdict, advice) = each(
    (25, "Habit: too little curve (▼) on 6", "Too little curve, good pace."),
    (100, "No habit", "Well read."),
    (175, "Habit: too much curve (▲) on 6", "Too much curve, good pace."),
  )
  var player = Player(1), screen = ""
  for _ in 0..6 {
    _ = player.press("n")
    best = player.app.green.best
    putt = Putt { ..best, aim: best.aim * percent / 100 }
    screen = player.play(putt)
  }

  expect screen.contains(verdict) and screen.contains(advice) and not screen.contains("…")
  expect player.press("n").contains(verdict) and not player.press("").contains("…")
}
