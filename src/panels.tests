import json
import ./green { Number }
import ./rolling { Aim }

// Reads words such as "2 ft 4 in past." as inches beyond the cup.
fn inches_beyond(words: Str) -> Int {
  finish = (words.cut_text(", and ").1 else words).words().list()
  var inches = 0
  for at in 1..finish.size {
    number = finish[at - 1].to_int() else continue
    inches += if finish[at] == "ft" { 12 * number } else { number }
  }

  if words.ends_with(" short.") { -inches } else { inches }
}

// Reads words such as "37 in left, and …" as inches right of the cup, which is 0 if they give none.
fn inches_right(words: Str) -> Int {
  match words.words().list() {
    [number, "in", "right,", ..] => number.to_int() else panic("no width in {words}")
    [number, "in", "left,", ..] => -(number.to_int() else panic("no width in {words}"))
    else => 0
  }
}

// Few greens let a ball curl back, or reach the rough before it's level, as these two do.
test "the words say where any miss came to rest" (number: Number, any_aim: Aim) {
  green = Green(each(number, 130, 585))
  for aim in [any_aim, -72, 72] {
    for strength in 24..=360 by 6 {
      shot = Shot(green, Putt { aim, strength })
      if shot.outcome is :holed { continue }
      (words, rest) = (finish_words(green, shot), rolling.resting_place(shot.path))
      expect words.size <= 35  // the columns beside the chart, in a window of 80
      expect words.ends_with("into the rough.") == not ground.is_on_green(rest)
      if not ground.is_on_green(rest) { continue }

      (said, beyond) = (F64(inches_beyond(words)), (rest.y - F64(green.length)) * 12.0)
      expect (said < 0.0) == (beyond < 0.0) and (said - beyond).abs() <= 1.0

      // One that drew level with the cup is as wide as it was then.
      across =
        shot.path.first_where(ball => ball.position.y >= F64(green.length))?.position.x else rest.x
      expect (F64(inches_right(words)) - across * 12.0).abs() <= 0.5
    }
  }
}

// Works out a putt's mark from what its review shows: the outcome, both aims and how wide it
// passed or stopped.
fn mark_by_review(green: Green, shot: Shot) -> Str {
  more_curve = (shot.putt.aim - green.best.aim) * green.best.aim.sign()
  finish = finish_words(green, shot)
  passed_by = inches_right(finish).abs()

  // Only the chart shows on which side a short putt ran into the rough.
  right = if finish.starts_with("It ran wide") {
    rolling.resting_place(shot.path).x
  } else {
    F64(inches_right(finish))
  }

  higher = right * F64(green.best.aim.sign())
  match shot.outcome {
    :short if more_curve < -2 and higher < 1.0 => "▼"
    :short if more_curve > 2 and higher > -1.0 => "▲"
    :missed_low if more_curve < -2 and passed_by >= 3 => "▼"
    :missed_high if more_curve > 2 and passed_by >= 3 => "▲"
    else => "●"
  }
}

table mark_in(advice: Str) -> Str {
  "Too little curve" => "▼"
  "Too much curve"   => "▲"
  "Good line" or "Very nearly." or "Well read." => "●"
  "Too soft to judge the line." or "Too firm to judge the line." => "●"
  else               => "?"
}

// Returns what a ● is told if neither her aim nor her ball was within 2 inches.
fn excuse_by_review(green: Green, shot: Shot) -> Str? {
  if mark_by_review(green, shot) != "●" or (shot.putt.aim - green.best.aim).abs() <= 2 {
    return none
  }

  if shot.outcome is :short { return "Too soft to judge the line." }
  if shot.outcome is :holed or inches_right(finish_words(green, shot)).abs() <= 2 { return none }
  if shot.putt.strength > green.best.strength {
    "Too firm to judge the line."
  } else {
    "Too soft to judge the line."
  }
}

test "any putt's advice and its saved mark agree with what its review shows" (
  number: Number,
  any_aim: Aim,
) {
  green = Green(number)
  for aim in List.filled_by(9, step => green.best.aim + 2 * step - 8) + [any_aim] {
    for harder in [-24, -12, -6, 0, 6, 12, 24, 60] {
      shot = Shot(green, Putt { aim, strength: green.best.strength + harder })
      var played = Record()
      played.add("a", Attempt(green, shot))
      saved = json.decode_saved<Record>(json.encode(played)).attempts["a"]
      mark = mark_by_review(green, shot)
      words = advice(green, shot)
      expect mark_in(words.cut(',').0) == mark
      expect excuse_by_review(green, shot)
        == if words.contains("judge") { some(words[..]) } else { none }
      expect reading_mark(habit.reading(saved)).text == mark
    }
  }
}
