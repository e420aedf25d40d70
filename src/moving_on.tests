// What she can do from a review: watch the putt again, try the green again or go to the next.
import ./testing/player { Player }
import ./testing/screen { dotted_cells }

test "watching again isn't an attempt, but trying again is, and takes the same path" {
  var player = Player(4)
  _ = player.press("ww\raaa \r")
  first = copy player.app.stage
  expect player.press("v \r").contains("1 putt")
  screen = player.press("r")
  expect screen.contains("20 steps left") and dotted_cells(screen) == 0
  expect player.press("ddd\r \r").contains("Missed low 2") and player.app.stage == first
}

test "n moves to a green that she hasn't played, but only after a putt" {
  var player = Player(2)
  expect player.press("n\rn").contains("Green 2,")
  expect player.press(" \rn").contains("Green 1,")
  expect player.press("\r \rn").contains("Green 3,")
}
