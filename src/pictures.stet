// What's drawn on the chart at each stage of a putt.
import vectors { vec2 }
import extra/tui { Color, Style }
import ./chart { Chart }
import ./green { Green }
import ./ground { Ground, Vector, inches_per_foot }
import ./rolling { Ball, Length, Putt, cup_at }
import ./shot { Shot }
import ./stroll { Spot, Stroll, Tilt, tilt_at }

// The greens have little blue in them, or a terminal with 256 colors would round them to grays.
pub const grass: Color = :rgb(34, 120, 36)
pub const ball = Style { color: :rgb(255, 255, 255), bold: true }
const cup = Style { color: :rgb(255, 255, 255), background: :rgb(0, 0, 0), bold: true }
const flag = Style { color: :rgb(255, 80, 70), bold: true }
const golfer = Style { color: :rgb(0, 0, 0), background: :rgb(255, 224, 102), bold: true }
pub const tee = Style { color: :rgb(255, 255, 255), background: :rgb(200, 0, 160), bold: true }
pub const aim_line = Style { color: :rgb(255, 224, 102) }
const slope_arrow = Style { color: :rgb(215, 240, 190) }

// These are nearly gray, or a terminal with 16 colors would round them to the grass's green.
const footprint = Style { color: :rgb(20, 32, 22) }
pub const contour = Style { color: :rgb(8, 16, 8), dim: true }

// It isn't bold, so that it differs from her own path on a terminal with no colors.
pub const best_line = Style { color: :rgb(120, 230, 255) }

// Reversed, so that it stands out on a terminal with no colors too.
pub const bend = Style { color: :rgb(255, 150, 40), background: :rgb(0, 0, 0), reverse: true }

// The review's grass is at its lightest and darkest this many feet above and below the middle.
const shaded_height = 0.3

pub fn walking(length: Length, stroll: Stroll) -> Chart {
  var chart = Chart.new(mown_grass)
  mark_footprints(edit chart, stroll)
  mark_cup(edit chart, length)
  mark_tee(edit chart, length, stroll)
  chart.mark(vec2(0.0, 0.0), "●", ball)
  chart.mark(stroll.feet.point(), "({arrow(stroll.felt)})", golfer)
  chart
}

// The dotted line is where the ball would roll on level ground.
pub fn aiming(length: Length, stroll: Stroll, putt: Putt) -> Chart {
  var chart = Chart.new(mown_grass)
  mark_footprints(edit chart, stroll)
  line = vec2(F64(putt.aim) / inches_per_foot, F64(length)).normalize_or_zero()
  for inches in 0..=putt.strength by 6 {
    chart.dot(line.scale(F64(inches) / inches_per_foot), aim_line)
  }

  mark_cup(edit chart, length)
  mark_tee(edit chart, length, stroll)
  chart.mark(vec2(0.0, 0.0), "●", ball)
  chart
}

pub fn rolling(length: Length, so_far: [Ball]) -> Chart {
  var chart = Chart.new(mown_grass)
  trace_path(edit chart, so_far, ball)
  mark_cup(edit chart, length)
  chart.mark(vec2(0.0, 0.0), "○", ball)
  if so_far.last() is some(now) { chart.mark(now.position, "●", ball) }
  chart
}

// There's a contour for each half inch of height, and higher ground is lighter.
pub fn reviewing(green: Green, stroll: Stroll, shot: Shot) -> Chart {
  ground = green.ground
  middle = ground.height_at(vec2(0.0, F64(green.length) / 2.0))
  var chart = Chart.new(point => shaded_grass(ground.height_at(point) - middle))
  chart.outline(contour, point => (ground.height_at(point) * inches_per_foot * 2.0).floor())
  mark_slopes(edit chart, ground)
  mark_footprints(edit chart, stroll)
  trace_path(edit chart, rolling.roll(ground, green.length, green.best).path, best_line)
  trace_path(edit chart, shot.path, ball)
  trace_path(edit chart, shot.bend_path(), bend)
  mark_cup(edit chart, green.length)
  chart.mark(vec2(0.0, 0.0), "○", ball)
  mark_tee(edit chart, green.length, stroll)
  if shot.outcome is not :holed { chart.mark(rolling.resting_place(shot.path), "●", ball) }
  chart
}

fn shaded_grass(height: F64) -> Color {
  lightness = (height / shaded_height).tanh() / 2.0 + 0.5
  :rgb(blend(0, 125, lightness), blend(84, 180, lightness), blend(24, 30, lightness))
}

fn blend(from: u8, to: u8, share: F64) -> u8 {
  u8((F64(from) + (F64(to) - F64(from)) * share).to_int_clamped(0, 255))
}

fn mark_slopes(edit chart: Chart, ground: Ground) {
  for y in 0..=16 by 4 {
    for x in [-7, -3, 3, 7] {
      spot = Spot { x, y }
      chart.mark(spot.point(), arrow(tilt_at(ground, spot)), slope_arrow)
    }
  }
}

fn trace_path(edit chart: Chart, path: [Ball], style: Style) {
  for passing in path { chart.dot(passing.position, style) }
}

fn mark_footprints(edit chart: Chart, stroll: Stroll) {
  for spot in stroll.footprints { chart.mark(spot.point(), "\"", footprint) }
}

// The cup covers her tee, but its flag doesn't.
fn mark_tee(edit chart: Chart, length: Length, stroll: Stroll) {
  if stroll.tee is some(spot) and spot.point() != cup_at(length) {
    chart.mark(spot.point(), "T", tee)
  }
}

// The stripes are a yard wide, to help her judge distance.
fn mown_grass(point: Vector) -> Color {
  if (point.y + 0.5).floor_mod(6.0) < 3.0 { :rgb(40, 130, 40) } else { grass }
}

fn mark_cup(edit chart: Chart, length: Length) {
  chart.mark(cup_at(length) + vec2(0.0, 1.0), "▶", flag)
  chart.mark(cup_at(length), "O", cup)
}

// Points downhill, leaving out a part of the tilt that's less than half of the other.
fn arrow(tilt: Tilt) -> Str {
  right = if 2 * tilt.right.abs() < tilt.forward.abs() { 0 } else { tilt.right.sign() }
  forward = if 2 * tilt.forward.abs() < tilt.right.abs() { 0 } else { tilt.forward.sign() }
  [["↖", "↑", "↗"], ["←", "·", "→"], ["↙", "↓", "↘"]][1 - forward][1 + right]
}

expect arrow(Tilt { right: -2, forward: -1 }) == "↙"
expect arrow(Tilt { right: 3, forward: 1 }) == "→"
expect arrow(Tilt { right: 0, forward: 1 }) == "↑"
expect arrow(Tilt { right: 0, forward: 0 }) == "·"
