// Playing with Caps Lock on.
import ./player { Player }

test "capitals walk, tee, aim, work the review and quit" {
  var player = Player(3)
  strolled = player.press("WWWWWT")
  expect strolled.contains("15 steps left") and strolled.contains("Your tee is set")
  expect player.press("\rD").contains("2 in right of the cup")
  expect player.press("L").contains("4 in right of the cup")

  expect player.press(" \rF").contains("Your feet and your ball")
  expect player.press("V").contains("Rolling")
  expect player.press("\rR").contains("20 steps left")
  expect player.press("\r \rN").contains("Green 1,")
  _ = player.press("Q")
  expect player.session.has_quit()
}
