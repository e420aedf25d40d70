// What's drawn on the chart at each stage of a putt.
import vectors { vec2 }
import extra/tui { Color, Style }
import ./chart { Chart }
import ./ground { Vector, inches_per_foot }
import ./rolling { Ball, Length, Putt, cup_at }
import ./stroll { Stroll, Tilt }

const ball = Style { color: :rgb(255, 255, 255), bold: true }
const cup = Style { color: :rgb(255, 255, 255), background: :rgb(0, 0, 0), bold: true }
const flag = Style { color: :rgb(255, 80, 70), bold: true }
const golfer = Style { color: :rgb(0, 0, 0), background: :rgb(255, 224, 102), bold: true }
const aim_line = Style { color: :rgb(255, 224, 102) }
const footprint = Style { color: :rgb(12, 64, 26) }

pub fn walking(length: Length, stroll: Stroll) -> Chart {
  var chart = Chart.new(mown_grass)
  mark_footprints(edit chart, stroll)
  mark_cup(edit chart, length)
  chart.mark(vec2(0.0, 0.0), "●", ball)
  chart.mark(stroll.feet.point(), "({arrow(stroll.felt)})", golfer)
  chart
}

// The dotted line is where the ball would roll on level ground.
pub fn aiming(length: Length, stroll: Stroll, putt: Putt) -> Chart {
  var chart = Chart.new(mown_grass)
  mark_footprints(edit chart, stroll)
  line = vec2(F64(putt.aim) / inches_per_foot, F64(length)).normalize_or_zero()
  for inches in 0..=putt.strength by 6 {
    chart.dot(line.scale(F64(inches) / inches_per_foot), aim_line)
  }

  mark_cup(edit chart, length)
  chart.mark(vec2(0.0, 0.0), "●", ball)
  chart
}

pub fn rolling(length: Length, so_far: [Ball]) -> Chart {
  var chart = Chart.new(mown_grass)
  trace_path(edit chart, so_far, ball)
  mark_cup(edit chart, length)
  if so_far.last() is some(now) { chart.mark(now.position, "●", ball) }
  chart
}

fn trace_path(edit chart: Chart, path: [Ball], style: Style) {
  for passing in path { chart.dot(passing.position, style) }
}

fn mark_footprints(edit chart: Chart, stroll: Stroll) {
  for spot in stroll.footprints { chart.mark(spot.point(), "\"", footprint) }
}

// The stripes are a yard wide, to help her judge distance.
fn mown_grass(point: Vector) -> Color {
  if (point.y + 0.5).floor_mod(6.0) < 3.0 { :rgb(46, 130, 58) } else { :rgb(40, 120, 52) }
}

fn mark_cup(edit chart: Chart, length: Length) {
  chart.mark(cup_at(length) + vec2(0.0, 1.0), "▶", flag)
  chart.mark(cup_at(length), "O", cup)
}

// Points downhill, leaving out a part of the tilt that's less than half of the other.
fn arrow(tilt: Tilt) -> Str {
  right = if 2 * tilt.right.abs() < tilt.forward.abs() { 0 } else { tilt.right.sign() }
  forward = if 2 * tilt.forward.abs() < tilt.right.abs() { 0 } else { tilt.forward.sign() }
  [["↖", "↑", "↗"], ["←", "·", "→"], ["↙", "↓", "↘"]][1 - forward][1 + right]
}

expect arrow(Tilt { right: -2, forward: -1 }) == "↙"
expect arrow(Tilt { right: 3, forward: 1 }) == "→"
expect arrow(Tilt { right: 0, forward: 1 }) == "↑"
expect arrow(Tilt { right: 0, forward: 0 }) == "·"
