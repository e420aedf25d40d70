// The chart as it's shown on terminals that have fewer colors than it's drawn in.
import vectors { vec2 }
import ./player { Player }

test "her footprints show on a terminal with 16 colors" {
  var player = Player(4)
  _ = player.press("www")
  footprint = player.screen_in(:ansi16).at(vec2(0.0, 1.0))
  expect footprint.glyph == '"' and footprint.style.color != footprint.style.background
}

test "the contours show on a terminal with 16 colors" {
  var player = Player(4)
  _ = player.press("\r \r")
  contour = player.screen_in(:ansi16).at(vec2(-9.0, 6.0))
  expect contour.glyph is '⠁'..='⣿' and contour.style.color != contour.style.background
}
