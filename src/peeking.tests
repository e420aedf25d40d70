// Until she has struck the ball, she sees nothing of the ground but the tilt where she stands.
import extra/tui
import ./testing/player { Player }

// All that's on the screen but the green's number. What's below the title has its colors.
data Sight { title: List<Text>, below: List<List<tui.Run>> }

fn Player.sight(edit self) -> Sight {
  frame = @frame()
  title = frame.text().cut('\n').0.replace("Green {@app.green.number},", "")
  Sight { title: title.words().map(word => "{word}"), below: frame.runs()[1..] }
}

test "before the putt, greens that feel alike look alike" {
  whole_stroll = "wwwwwddwwwwwaaaassss"
  keys = each(
    "",
    "wwwa",
    "wwwwwwdd\r",
    "ww\raaw",
    whole_stroll,
    whole_stroll + "\rd",
    "wwwt",
    "wwtwwa",
    "wwtww\r",
  )
  var seen = Map<(Int, Int, Int), Sight>(), compared = 0
  for number in 1..=120 {
    var player = Player(number)
    _ = player.press(keys)
    feel = (
      Int(player.app.green.length),
      player.app.visit.stroll.felt.right,
      player.app.visit.stroll.felt.forward,
    )
    if seen.get(feel) is some(sight) {
      expect player.sight() == sight
      compared += 1
    }

    seen[feel] = player.sight()
  }

  expect compared >= 3
}
