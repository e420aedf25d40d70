// Playing with Caps Lock on.
import ./rolling { Putt }
import ./stroll { Stroll }
import ./testing/keys { escape }
import ./testing/player { Player }

test "capitals walk, tee, aim, work the review and quit" {
  var player = Player(3)
  strolled = player.press("WWWWWT")
  expect strolled.contains("15 steps left") and strolled.contains("Your tee is set")
  expect player.press("\rD").contains("2 in right of the cup")
  expect player.press("L").contains("4 in right of the cup")

  expect player.press(" \rF").contains("Your feet and your ball")
  expect player.press("V").contains("Rolling")
  expect player.press("\rR").contains("20 steps left")
  expect player.press("\r \rN").contains("Green 1,")
  _ = player.press("Q")
  expect player.session.has_quit()
}

// Returns the state of the game after these keys and then a letter. The letter comes after a pause,
// since Esc and O at once are how a terminal begins a function key.
fn after_keys(lead: Str, letter: Char, size: (Int, Int)) -> (Text, Stroll, Putt, Bool) {
  var player = Player(3, size)
  _ = player.press(lead)
  screen = player.press("{letter}")
  (screen, player.app.stroll, player.app.putt, player.session.has_quit())
}

test "every capital does just what its small letter does, at every stage" {
  (lead, size) = each(
    ("ww", (80, 24)),
    ("ww\r", (80, 24)),
    ("ww\r{escape}", (80, 24)),
    ("ww\r ", (80, 24)),
    ("ww\r \r", (80, 24)),
    ("ww\r \rf", (80, 24)),
    ("", (79, 24)),
  )
  for letter in "abcdefghijklmnopqrstuvwxyz".chars {
    expect after_keys(lead, letter.upper_ascii(), size) == after_keys(lead, letter, size)
  }
}
