// The window's size, and playing with Caps Lock on. Each key's job is tested with its subject.
import ./testing/keys { escape, left }
import ./testing/player { Player }
import ./visit { Visit }

test "a window that's too small says so, and only q works" {
  var player = Player(1, (79, 24))
  expect player.press("w").contains("at least 80 by 24")
    and player.app.visit.stroll.steps_left() == 20
  _ = player.press("q")
  expect player.session.has_quit()
}

test "a larger window has the same text in its middle" {
  usual = Player(3).press("").lines().map(line => (" ".repeat(10) + line).trim_end() + "\n")
  expect Player(3, (100, 30)).press("").trim_end() == ("\n".repeat(3) + usual.join("")).trim_end()
}

test "a screen of any size can be drawn" (columns: u8, rows: u8) {
  var player = Player(1, (Int(columns), Int(rows)))
  _ = player.press("w")
}

test "capitals walk, tee, aim, work the review and quit" {
  var player = Player(3)
  strolled = player.press("WWWWWT")
  expect strolled.contains("15 steps left") and strolled.contains("Your tee is set")
  expect player.press("\rD").contains("2 in right of the cup")
  expect player.press("L").contains("4 in right of the cup")

  expect player.press(" \rF").contains("Your feet and your ball")
  expect player.press("V").contains("Rolling")
  expect player.press("\rR").contains("20 steps left")
  expect player.press("\r \rN").contains("Green 1,")
  _ = player.press("Q")
  expect player.session.has_quit()
}

// Returns the state of the game after these keys and then a letter. The letter comes after a pause,
// since Esc and O at once are how a terminal begins a function key.
fn after_keys(lead: Str, letter: Char, size: (Int, Int)) -> (Text, Visit, Bool) {
  var player = Player(3, size)
  _ = player.press(lead)
  screen = player.press("{letter}")
  (screen, player.app.visit, player.session.has_quit())
}

test "every capital does just what its small letter does, at every stage" {
  (lead, size) = each(
    ("ww", (80, 24)),
    ("ww\r", (80, 24)),
    ("ww\r{escape}", (80, 24)),
    ("ww\r ", (80, 24)),
    ("ww\r \r", (80, 24)),
    ("ww\r \rf", (80, 24)),
    ("", (79, 24)),
  )
  for letter in "abcdefghijklmnopqrstuvwxyz".chars {
    expect after_keys(lead, letter.upper_ascii(), size) == after_keys(lead, letter, size)
  }
}
