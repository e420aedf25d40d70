// How a putt's line and pace are judged, in its advice and its mark.
import json
import ./green { Green, Number }
import ./record { Attempt, Record }
import ./record_panel
import ./review_panel { finish_words }
import ./rolling { Aim, Putt }
import ./shot { Outcome, Shot }
import ./testing/player { review_of }
import ./testing/screen { Review, inches_right }

// Green 4's best putt is 30 inches left, with a strength of 156.
test "the advice compares her curve and her pace with the best putt's" {
  (aim, strength, advice) = each(
    (-20, 162, "Too little curve, good pace."),
    (-20, 168, "Too little curve, too firm."),
    (-40, 150, "Too much curve, good pace."),
    (-40, 144, "Too much curve, too soft."),
    (-28, 120, "Good line, too soft."),
    (-32, 240, "Good line, too firm."),
    (-32, 162, "Very nearly."),
    (-30, 156, "Well read."),
  )
  expect review_of(4, Putt { aim, strength }).review().advice == advice
}

test "a putt that's aimed far off can stop short and be too firm" {
  review = review_of(109, Putt { aim: 72, strength: 108 }).review()
  expect review.finish == "59 in right, and 1 ft 7 in short."
  expect review.advice == "Too much curve, too firm."
}

// The best putts on greens 1, 2 and 4 are aimed 10 inches right, 18 right and 30 left.
test "a miss is blamed on her read only if her aim and her ball are both over 2 inches out" {
  (number, aim, strength, outcome, finish, advice, marks) = each(
    (2, 14, 198, "Missed low", "2 in left, and 1 ft 7 in past.", "Very nearly.", "●"),
    (1, 6, 168, "Missed low", "3 in left, and 11 in past.", "Too little curve, good pace.", "▼"),
    (
      4,
      -34,
      156,
      "Missed high",
      "4 in left, and 1 ft 1 in past.",
      "Too much curve, good pace.",
      "▲",
    ),
    (2, 18, 228, "Missed high", "6 in right, and 3 ft 7 in past.", "Good line, too firm.", "●"),
  )
  var player = review_of(number, Putt { aim, strength })
  expect player.review() == Review { outcome, finish, advice, marks }
}

// The best putts on greens 45 and 240 are 36 inches right at 10 ft, and 22 left at 14 ft 6 in.
test "a miss has a good line only if her aim or her ball is within 2 inches" {
  (number, aim, strength, outcome, finish, advice) = each(
    (45, 20, 342, "Missed high", "11 in right, and into the rough.", "Too firm to judge the line."),
    (45, 34, 342, "Missed high", "24 in right, and into the rough.", "Good line, too firm."),
    (45, 6, 330, "Missed low", "2 in left, and into the rough.", "Good line, too firm."),
    (240, -26, 162, "Missed low", "5 in right, and 1 in past.", "Too soft to judge the line."),
  )
  var player = review_of(number, Putt { aim, strength })
  expect player.review() == Review { outcome, finish, advice, marks: "●" }
}

// The high side is the right on greens 27 and 5, and the left on green 4.
test "a short putt that stopped on the other side from her aim's error doesn't judge her line" {
  (number, aim, strength, finish) = each(
    (27, 22, 126, "3 in left, and 1 in short."),
    (5, 12, 36, "2 in right, and 9 ft 6 in short."),
    (4, -38, 144, "1 in right, and 3 in short."),
  )
  var player = review_of(number, Putt { aim, strength })
  expect player.review()
    == Review { outcome: "Short", finish, advice: "Too soft to judge the line.", marks: "●" }
}

test "a short putt that ran into the rough is judged by its side too" {
  expect review_of(585, Putt { aim: 70, strength: 228 }).review() == Review {
    outcome: "Short",
    finish: "It ran wide, into the rough.",
    advice: "Too little curve, good pace.",
    marks: "▼",
  }
}

test "a short putt that stopped on neither side still goes by its aim" {
  var player = review_of(27, Putt { aim: 26, strength: 126 })
  expect player.review() == Review {
    outcome: "Short",
    finish: "It stopped 3 in short.",
    advice: "Too much curve, good pace.",
    marks: "▲",
  }
}

test "a short putt from an older record is judged by its aim" {
  short = Attempt { green: 1, outcome: :short, allowed: 0, needed: 20 }
  expect line_of(Attempt { ..short, allowed: each(-20, 16) }) == :too_little_curve
  expect line_of(Attempt { ..short, allowed: each(18, 22) }) == :good
  expect line_of(Attempt { ..short, allowed: 24 }) == :too_much_curve
}

test "a short putt isn't blamed if it stopped an inch or more to the other side" {
  (allowed, way, blame) = each((16, -1, Line.too_little_curve), (24, 1, Line.too_much_curve))
  short = Attempt { green: 1, outcome: :short, allowed, needed: 20 }
  expect line_of(Attempt { ..short, stopped: way * each(0, 1, 120) }) == blame
  expect line_of(Attempt { ..short, stopped: way * each(-1, -120) }) == :unclear
}

test "a miss has to pass 3 inches wide to be blamed on her read, and an older one did" {
  (outcome, allowed, blame) = each(
    (Outcome.missed_low, 10, Line.too_little_curve),
    (Outcome.missed_high, 30, Line.too_much_curve),
  )
  miss = Attempt { green: 1, outcome, allowed, needed: 20 }
  expect line_of(Attempt { ..miss, wide: each(0, 2) }) == :good
  expect line_of(Attempt { ..miss, wide: each(some(3), none) }) == blame
}

// Works out a putt's mark from what its review shows: the outcome, both aims and how wide it
// passed or stopped.
fn mark_by_review(green: Green, shot: Shot) -> Str {
  more_curve = (shot.putt.aim - green.best.aim) * green.best.aim.sign()
  finish = finish_words(green, shot)
  passed_by = inches_right(finish).abs()

  // Only the chart shows on which side a short putt ran into the rough.
  right = if finish.starts_with("It ran wide") {
    rolling.resting_place(shot.path).x
  } else {
    F64(inches_right(finish))
  }

  higher = right * F64(green.best.aim.sign())
  match shot.outcome {
    :short if more_curve < -2 and higher < 1.0 => "▼"
    :short if more_curve > 2 and higher > -1.0 => "▲"
    :missed_low if more_curve < -2 and passed_by >= 3 => "▼"
    :missed_high if more_curve > 2 and passed_by >= 3 => "▲"
    else => "●"
  }
}

table mark_in(advice: Str) -> Str {
  "Too little curve" => "▼"
  "Too much curve"   => "▲"
  "Good line" or "Very nearly." or "Well read." => "●"
  "Too soft to judge the line." or "Too firm to judge the line." => "●"
  else               => "?"
}

// Returns what a ● is told if neither her aim nor her ball was within 2 inches.
fn excuse_by_review(green: Green, shot: Shot) -> Str? {
  if mark_by_review(green, shot) != "●" or (shot.putt.aim - green.best.aim).abs() <= 2 {
    return none
  }

  if shot.outcome is :short { return "Too soft to judge the line." }
  if shot.outcome is :holed or inches_right(finish_words(green, shot)).abs() <= 2 { return none }
  if shot.putt.strength > green.best.strength {
    "Too firm to judge the line."
  } else {
    "Too soft to judge the line."
  }
}

test "any putt's advice and its saved mark agree with what its review shows" (
  number: Number,
  any_aim: Aim,
) {
  green = Green(number)
  for aim in List.filled_by(9, step => green.best.aim + 2 * step - 8) + [any_aim] {
    for harder in [-24, -12, -6, 0, 6, 12, 24, 60] {
      shot = Shot(green, Putt { aim, strength: green.best.strength + harder })
      var played = Record()
      played.add("a", Attempt(green, shot))
      saved = json.decode_saved<Record>(json.encode(played)).attempts["a"]
      mark = mark_by_review(green, shot)
      words = review_panel.advice(green, shot)
      expect mark_in(words.cut(',').0) == mark
      expect excuse_by_review(green, shot)
        == if words.contains("judge") { some(words) } else { none }
      expect record_panel.mark_for(line_of(saved)).text == mark
    }
  }
}
