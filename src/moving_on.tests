// What she can do from a review: watch the putt again, try the green again or go to the next.
import ./rolling { Putt }
import ./testing/keys { escape }
import ./testing/player { Player, review_of }
import ./testing/screen { dotted_cells }

test "watching again isn't an attempt, but trying again is, and takes the same path" {
  var player = Player(4)
  _ = player.press("ww\raaa \r")
  first = copy player.app.stage
  expect player.press("v \r").contains("1 putt")
  screen = player.press("r")
  expect screen.contains("20 steps left") and dotted_cells(screen) == 0
  expect player.press("ddd\r \r").contains("Missed low 2") and player.app.stage == first
}

test "n moves to a green that she hasn't played, but only after a putt" {
  var player = Player(2)
  expect player.press("n\rn").contains("Green 2,")
  expect player.press(" \rn").contains("Green 1,")
  expect player.press("\r \rn").contains("Green 3,")
}

// Takes aim, expects this putt to be lined up on this green, and goes back to the stroll.
fn expect_offered(edit player: Player, number: Int, aim: Str, strength: Str) {
  screen = player.press("\r")
  expect screen.contains("Green {number},") and screen.contains("◀ {aim} the cup ▶")
  expect screen.contains("▼ {strength} on level ground ▲")
  _ = player.press(escape)
}

test "trying again leaves her last putt lined up, until she strikes it and moves on" {
  var player = review_of(4, Putt { aim: -14, strength: 168 })
  _ = player.press("r")
  expect_offered(edit player, 4, "14 in left of", "14 ft")
  _ = player.press("]")
  expect_offered(edit player, 5, "straight at", "13 ft")
  _ = player.press("[")
  expect_offered(edit player, 4, "14 in left of", "14 ft")
  _ = player.press("\r \rn]]]")
  expect_offered(edit player, 4, "straight at", "14 ft")
}
