// These tests read the screen as she would, and compare it with the heights of the green that its
// title names.
import vectors { vec2 }
import extra/term_ui as ui
import extra/tui { Style }
import ./green { Green, Number }
import ./ground { Ground, Vector, is_on_green }
import ./pictures
import ./rolling { Ball, Putt }
import ./stroll { Direction, Stroll, Tilt }
import ./stroll_panel
import ./testing/keys { escape, key_for }
import ./testing/player { Player, review_of }
import ./testing/screen { Screen, cell_centers, dot_offsets }

// Measures the fall from the heights alone, to the nearest percent.
fn surveyed_tilt(ground: Ground, point: Vector) -> Tilt {
  [right, forward] = [vec2(1e-4, 0.0), vec2(0.0, 1e-4)].map(way => {
    percent = (ground.height_at(point - way) - ground.height_at(point + way)) / 2e-4 * 100.0
    percent.round().to_int() else panic("the ground is finite")
  }) else panic("there are two ways")

  Tilt { right, forward }
}

// Reads a line such as "Falls left   2%  clearly".
fn percent_after(panel: Str, way: Str) -> Int {
  line = panel.lines().first_where(line => line.starts_with(way)) else return 0
  percent = line.trim_prefix(way).cut('%').0.trim().to_int() else panic("no percent in {line}")
  expect line.ends_with(["slightly", "clearly", "strongly", "steeply"][min(percent, 4) - 1])
  percent
}

fn expect_words_say(panel: Str, tilt: Tilt) {
  expect percent_after(panel, "Falls right") == max(tilt.right, 0)
  expect percent_after(panel, "Falls left") == max(-tilt.right, 0)
  expect percent_after(panel, "Downhill") == max(tilt.forward, 0)
  expect percent_after(panel, "Uphill") == max(-tilt.forward, 0)
  expect panel.contains("Level across") == (tilt.right == 0)
  expect panel.contains("Level ahead") == (tilt.forward == 0)
}

// Returns the weight on her left sole and on her right, in one row. More ink is more weight.
fn weights_in(row: Str) -> List<Int> {
  row.words().map(sole => "·░▒▓█".char_list().find(sole.char_list()[0]) else panic("not a sole"))
}

fn expect_weight_is_downhill(panel: Str, tilt: Tilt) {
  [_heading, toes, balls, arches, heels, ..] = panel.lines() else panic("there are no soles")
  expect [toes, balls, arches, heels].map(weights_in).sum(row => row[1] - row[0]).sign()
    == tilt.right.sign()

  // On the steepest side slopes one sole is blank and the other full, from heel to toe.
  is_all_on_one_foot = tilt.right.abs() - tilt.forward.abs() >= 3
  expect (weights_in(toes).sum() - weights_in(heels).sum()).sign()
    == if is_all_on_one_foot { 0 } else { tilt.forward.sign() }
}

// The arrow has to be the nearest of the eight.
fn expect_points_downhill(arrow: Char, tilt: Tilt) {
  if tilt == Tilt { right: 0, forward: 0 } {
    expect arrow == '·'
    return
  }

  eighths = F64(tilt.forward).atan2(F64(tilt.right)) / F64(45).to_radians()
  expect arrow == "→↗↑↖←↙↓↘".char_list()[eighths.round().to_int_clamped(-4, 4).floor_mod(8)]
}

test "the words and the soles show every tilt that a green can have" {
  tilt = Tilt { right: each(-5..=5), forward: each(-5..=5) }
  stroll = Stroll.new(Ground { fall: vec2(F64(tilt.right), F64(tilt.forward)).scale(0.01) })
  var session = ui.Session.new((35, 21))
  panel = session
    .render((edit provider) => with ui.View = edit provider { stroll_panel.show(stroll) })
    .text()
  expect_words_say(panel, tilt)
  expect_weight_is_downhill(panel, tilt)
}

fn expect_she_feels_her_green(edit player: Player, number: Number) {
  expect player.press("").contains("Green {number},")
  feet = player.app.visit.stroll.feet.point()
  tilt = surveyed_tilt(Green(number).ground, feet)
  screen = player.screen()
  expect_words_say(screen.panel(), tilt)
  expect_weight_is_downhill(screen.panel(), tilt)
  expect screen.at(feet - vec2(0.5, 0.0)).glyph == '('
  expect_points_downhill(screen.at(feet).glyph, tilt)
}

test "wherever she walks, she's shown this green's tilt" (number: Number, walk: List<Direction>) {
  var player = Player(number)
  expect_she_feels_her_green(edit player, number)
  _ = player.press(walk.first_items(24).map(direction => key_for(direction)).join(""))
  expect_she_feels_her_green(edit player, number)
}

test "she feels the right green after aiming, trying again and moving on" {
  var player = Player(4)
  for (keys, number) in [("www\r{escape}", 4), ("\r \rr", 4), ("\r \rn", 1), ("\r \rn", 2)] {
    for more in [keys, "wwaaa", "wwwww"] {
      _ = player.press(more)
      expect_she_feels_her_green(edit player, number)
    }
  }
}

fn side_words(percent: Int) -> Text {
  if percent < 0 { "left {-percent}%" } else if percent > 0 { "right {percent}%" } else { "level" }
}

test "the feet page recalls what the screen showed on her latest stroll" (
  number: Number,
  walk: List<Direction>,
) {
  var player = Player(number)
  _ = player.press("wwwwwwwwwwww\r \rr")

  // For each distance out, this has how far she was from the line and what she was shown.
  var shown = Map<Int, (Int, Text)>()
  for key in [""] + walk.first_items(24).map(direction => key_for(direction)) {
    _ = player.press(key)
    (panel, feet) = (player.screen().panel(), player.app.visit.stroll.feet)
    percent = percent_after(panel, "Falls right") - percent_after(panel, "Falls left")
    if shown.get(feet.y) is some((nearest, _)) and nearest < feet.x.abs() { continue }
    shown[feet.y] = (feet.x.abs(), side_words(percent))
  }

  _ = player.press("\r \rf")
  expect player.screen().feet_rows().map(row => row.felt)
    == List<Text>.filled_by(player.app.green.length + 1, out => shown.get(out)?.1 else "-")
}

test "the feet page has this green's tilts along her ball's path" (number: Number, putt: Putt) {
  green = Green(number)
  var player = review_of(number, each(putt, green.best))
  rolled = rolling.roll(green.ground, green.length, player.app.visit.putt)
  var met = List<Text>()
  for tick, ball in rolled.path {
    has_dropped = rolled.is_holed and tick == rolled.path.size - 1
    if met.size <= green.length and (ball.position.y >= F64(met.size) or has_dropped) {
      met.push(side_words(surveyed_tilt(green.ground, ball.position).right))
    }
  }

  met.grow_to(green.length + 1, "-")
  expect not player.press("f").contains("…")
  expect player.screen().feet_rows().map(row => row.met) == met
}

test "her footprints are where she walked" {
  var player = Player(1)
  _ = player.press("dwwa")
  screen = player.screen()
  expect cell_centers().filter(center => screen.at(center).glyph == '"')
    == [vec2(1.0, 2.0), vec2(1.0, 1.0), vec2(1.0, 0.0)]
}

// Returns how many different half inches of height there are at these offsets from a point.
fn levels_around(ground: Ground, point: Vector, offsets: [Vector]) -> Size {
  Set.of(offsets.map(offset => (ground.height_at(point + offset) * 24.0).floor().to_int())).size
}

test "the contours are this green's, half an inch apart" (number: Number, putt: Putt) {
  ground = Green(number).ground
  screen = review_of(number, putt).screen()
  neighbors = [vec2(0.25, 0.0), vec2(-0.25, 0.0), vec2(0.0, 0.25), vec2(0.0, -0.25), vec2(0.0, 0.0)]
  dots = screen.dots(pictures.contour)
  expect dots.size > 50 and dots.all(dot => levels_around(ground, dot, neighbors) > 1)

  // And no contour is left out.
  for center in cell_centers() {
    if screen.at(center).glyph == ' ' and dot_offsets.all(offset => is_on_green(center + offset)) {
      expect levels_around(ground, center, dot_offsets) == 1
    }
  }
}

test "higher ground is lighter in the review" (number: Number, putt: Putt) {
  ground = Green(number).ground
  screen = review_of(number, putt).screen()
  var lightness = List<Int>()
  for center in cell_centers().sorted_by(center => ground.height_at(center)) {
    cell = screen.at(center)
    if cell.glyph == ' ' and cell.style.background is :rgb(red, green, blue) {
      lightness.push(Int(red) + Int(green) + Int(blue))
    }
  }

  expect lightness.is_sorted() and lightness[lightness.size - 1] - lightness[0] > 30
}

test "the review's arrows point down this green's slopes" (number: Number, putt: Putt) {
  ground = Green(number).ground
  screen = review_of(number, putt).screen()
  arrows = cell_centers().filter(center => "→↗↑↖←↙↓↘·".char_list().has(screen.at(center).glyph))
  expect arrows.size >= 12
  for center in arrows {
    expect_points_downhill(screen.at(center).glyph, surveyed_tilt(ground, center))
  }
}

// Expects dots of this style along all of the path and nowhere else, except where they're covered
// by a marker or by a line that's `above` them.
fn expect_traced(screen: Screen, path: [Ball], style: Style, above: [Style]) {
  // A dot is three inches square.
  for dot in screen.dots(style) {
    expect path.any(ball => (ball.position - dot).length() < 0.18)
  }

  for ball in path {
    cell = screen.at(ball.position)
    expect cell.style.color == style.color
      or above.any(other => cell.style.color == other.color)
      or cell.glyph is '○' | '●' | 'O' | '▶' | ','
      or not is_on_green(ball.position)
  }
}

test "the review traces her putt and the best one on this green" (number: Number, putt: Putt) {
  green = Green(number)
  var player = review_of(number, each(putt, green.best))
  screen = player.screen()
  hers = rolling.roll(green.ground, green.length, player.app.visit.putt)
  best = rolling.roll(green.ground, green.length, green.best)
  expect_traced(screen, hers.path, pictures.ball, [pictures.bend])
  expect_traced(screen, best.path, pictures.best_line, [pictures.ball, pictures.bend])

  (rest, cup) = (rolling.resting_place(hers.path), vec2(0.0, F64(green.length)))
  expect screen.at(rest).glyph == if hers.is_holed { 'O' } else { '●' }
  expect screen.at(cup).glyph == 'O' or screen.at(cup) == screen.at(rest)
}

test "the ball that she watches is her putt, in real time" (number: Number, putt: Putt) {
  var player = Player(number)
  _ = player.line_up(putt)
  _ = player.press(" ")
  green = Green(number)
  path = rolling.roll(green.ground, green.length, player.app.visit.putt).path

  // Even the softest putt rolls for longer than this.
  for _ in 0..20 {
    player.session.advance(40ms)
    _ = player.frame()
  }

  screen = player.screen()
  expect screen.at(path[80].position).glyph == '●'
  expect_traced(screen, path[..81], pictures.ball, [])
}

test "the line that she aims along is the ball's path on level ground" (
  number: Number,
  putt: Putt,
) {
  var player = Player(number)
  _ = player.line_up(putt)
  level = Ground { fall: vec2(0.0, 0.0) }
  path = rolling.path_without_cup(level, player.app.green.length, player.app.visit.putt)
  dots = player.screen().dots(pictures.aim_line)
  expect dots.all(dot => path.any(ball => (ball.position - dot).length() < 0.25))

  // The cup and its flag can cover two feet of it.
  expect dots.any(dot => (rolling.resting_place(path) - dot).length() < 2.75)
}
