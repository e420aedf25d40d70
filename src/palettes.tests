// The chart as it's shown on terminals that have fewer colors than it's drawn in.
import colors { ColorSupport }
import vectors { vec2 }
import ./green { Number }
import ./rolling { Putt }
import ./testing/keys { keys_to_line_up }
import ./testing/player { Player, review_of }
import ./testing/screen { Screen, cell_centers }

fn expect_nothing_is_hidden(screen: Screen) {
  for center in cell_centers() {
    cell = screen.at(center)
    expect cell.glyph == ' ' or cell.style.color != cell.style.background
  }
}

test "nothing on the chart has the color of what's behind it" (number: Number, putt: Putt) {
  var player = Player(number)
  for keys in ["wwwtwwwdd", keys_to_line_up(player.app.visit.putt, putt), " ", "", "\r"] {
    player.session.advance(40ms)
    _ = player.press(keys)
    for palette in [ColorSupport.ansi16, :ansi256, :true_color] {
      expect_nothing_is_hidden(player.screen_in(palette))
    }
  }
}

test "no two lines in the review's legend look alike" {
  var player = review_of(4, Putt { aim: -14, strength: 168 })
  palette = each(ColorSupport.no_color, :ansi16, :ansi256, :true_color)
  samples = player.screen_in(palette).legend()
  expect samples.size == 4 and samples.all(style => samples.count(other => other == style) == 1)
}

test "her footprints show on a terminal with 16 colors" {
  var player = Player(4)
  _ = player.press("www")
  footprint = player.screen_in(:ansi16).at(vec2(0.0, 1.0))
  expect footprint.glyph == '"' and footprint.style.color != footprint.style.background
}

test "the contours show on a terminal with 16 colors" {
  var player = Player(4)
  _ = player.press("\r \r")
  contour = player.screen_in(:ansi16).at(vec2(-9.0, 6.0))
  expect contour.glyph is '⠁'..='⣿' and contour.style.color != contour.style.background
}
