// These tests read the screen as she would, and compare it with the heights of the green that its
// title names.
import vectors { vec2 }
import extra/term_ui as ui
import ./green { Green, Number }
import ./ground { Ground, Vector }
import ./panels
import ./player { Player }
import ./stroll { Direction, Stroll, Tilt }

// Measures the fall from the heights alone, to the nearest percent.
fn surveyed_tilt(ground: Ground, point: Vector) -> Tilt {
  [right, forward] = [vec2(1e-4, 0.0), vec2(0.0, 1e-4)].map(way => {
    percent = (ground.height_at(point - way) - ground.height_at(point + way)) / 2e-4 * 100.0
    percent.round().to_int() else panic("the ground is finite")
  }) else panic("there are two ways")

  Tilt { right, forward }
}

// Reads a line such as "Falls left   2%  clearly".
fn percent_after(panel: Str, way: Str) -> Int {
  line = panel.lines().first_where(line => line.starts_with(way)) else return 0
  line.trim_prefix(way).cut('%').0.trim().to_int() else panic("there's no percent in {line}")
}

fn expect_words_say(panel: Str, tilt: Tilt) {
  expect percent_after(panel, "Falls right") == max(tilt.right, 0)
  expect percent_after(panel, "Falls left") == max(-tilt.right, 0)
  expect percent_after(panel, "Downhill") == max(tilt.forward, 0)
  expect percent_after(panel, "Uphill") == max(-tilt.forward, 0)
  expect panel.contains("Level across") == (tilt.right == 0)
  expect panel.contains("Level ahead") == (tilt.forward == 0)
}

// Returns the weight on her left sole and on her right, in one row. More ink is more weight.
fn weights_in(row: Str) -> List<Int> {
  row.words().map(sole => "·░▒▓█".char_list().find(sole.char_list()[0]) else panic("not a sole"))
}

fn expect_weight_is_downhill(panel: Str, tilt: Tilt) {
  rows = panel.lines()[1..5].map(weights_in)
  expect rows.sum(row => row[1] - row[0]).sign() == tilt.right.sign()

  // On the steepest side slopes one sole is blank and the other full, from heel to toe.
  (toes, heels) = (rows[0], rows[3])
  is_all_on_one_foot = tilt.right.abs() - tilt.forward.abs() >= 3
  expect (toes.sum() - heels.sum()).sign()
    == if is_all_on_one_foot { 0 } else { tilt.forward.sign() }
}

// The arrow has to be the nearest of the eight.
fn expect_points_downhill(arrow: Char, tilt: Tilt) {
  if tilt == Tilt { right: 0, forward: 0 } {
    expect arrow == '·'
    return
  }

  eighths = F64(tilt.forward).atan2(F64(tilt.right)) / F64(45).to_radians()
  expect arrow == "→↗↑↖←↙↓↘".char_list()[eighths.round().to_int_clamped(-4, 4).floor_mod(8)]
}

test "the words and the soles show every tilt that a green can have" {
  tilt = Tilt { right: each(-5..=5), forward: each(-5..=5) }
  stroll = Stroll.new(Ground { fall: vec2(F64(tilt.right), F64(tilt.forward)).scale(0.01) })
  var session = ui.Session.new((35, 21))
  panel = session
    .render((edit provider) => with ui.View = edit provider { panels.walking(stroll) })
    .text()
  expect_words_say(panel, tilt)
  expect_weight_is_downhill(panel, tilt)
}

fn expect_she_feels_her_green(edit player: Player, number: Number) {
  expect player.press("").contains("Green {number},")
  feet = player.app.stroll.feet.point()
  tilt = surveyed_tilt(Green(number).ground, feet)
  screen = player.screen()
  expect_words_say(screen.panel(), tilt)
  expect_weight_is_downhill(screen.panel(), tilt)
  expect screen.at(feet - vec2(0.5, 0.0)).glyph == '('
  expect_points_downhill(screen.at(feet).glyph, tilt)
}

table key_for(direction: Direction) -> Str {
  :forward => "w"
  :back    => "s"
  :left    => "a"
  :right   => "d"
}

test "wherever she walks, she's shown this green's tilt" (number: Number, walk: List<Direction>) {
  var player = Player(number)
  expect_she_feels_her_green(edit player, number)
  _ = player.press(walk.first_items(24).map(direction => key_for(direction)).join(""))
  expect_she_feels_her_green(edit player, number)
}

test "she feels the right green after aiming, trying again and moving on" {
  var player = Player(4)
  for (keys, number) in [("www\r\x1b", 4), ("\r \rr", 4), ("\r \rn", 1), ("\r \rn", 2)] {
    for more in [keys, "wwaaa", "wwwww"] {
      _ = player.press(more)
      expect_she_feels_her_green(edit player, number)
    }
  }
}
