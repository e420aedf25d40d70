import ./green { Number }
import ./rolling { Aim }

// Reads words such as "2 ft 4 in past." as inches beyond the cup.
fn inches_beyond(words: Str) -> Int {
  finish = (words.cut_text(", and ").1 else words).words().list()
  var inches = 0
  for at in 1..finish.size {
    number = finish[at - 1].to_int() else continue
    inches += if finish[at] == "ft" { 12 * number } else { number }
  }

  if words.ends_with(" short.") { -inches } else { inches }
}

// Few greens let a ball curl back, or reach the rough before it's level, as these two do.
test "the words say where any miss came to rest" (number: Number, any_aim: Aim) {
  green = Green(each(number, 130, 585))
  for aim in [any_aim, -72, 72] {
    for strength in 24..=360 by 6 {
      shot = Shot(green, Putt { aim, strength })
      if shot.outcome is :holed { continue }
      (words, rest) = (finish_words(green, shot), rolling.resting_place(shot.path))
      expect words.ends_with("into the rough.") == not ground.is_on_green(rest)
      if not ground.is_on_green(rest) { continue }

      (said, beyond) = (F64(inches_beyond(words)), (rest.y - F64(green.length)) * 12.0)
      expect (said < 0.0) == (beyond < 0.0) and (said - beyond).abs() <= 1.0
    }
  }
}
