// The words for an aim, a strength or any other length in inches.
import ./rolling { Putt }

pub fn putt_words(putt: Putt) -> Text {
  "{sideways_words(putt.aim)}, {length_words(putt.strength)}"
}

pub fn sideways_words(inches: Int) -> Text {
  if inches == 0 {
    "straight"
  } else {
    "{inches.abs()} in {if inches < 0 { "left" } else { "right" }}"
  }
}

pub fn length_words(inches: Int) -> Text {
  if inches < 12 { return "{inches} in" }
  if inches % 12 == 0 { "{inches / 12} ft" } else { "{inches / 12} ft {inches % 12} in" }
}

expect putt_words(Putt { aim: -14, strength: 150 }) == "14 in left, 12 ft 6 in"
expect putt_words(Putt { aim: 0, strength: 144 }) == "straight, 12 ft"
