// The words beside the chart at each stage of a putt.
import extra/term_ui as ui
import extra/tui { Style }
import ./rolling { Aim, Putt }
import ./shot { Shot }
import ./stroll { Stroll, Tilt, max_steps }

pub const muted = Style { dim: true }

fn heading(title: Str) { ui.label(title, style: Style { bold: true, color: :green }) }

pub fn walking(stroll: Stroll) {
  ui.column(() => {
    heading("Under your feet")
    ui.label("")
    for line in soles(stroll.felt) { ui.label(line, style: Style { color: :yellow }) }
  })

  ui.column(() => {
    ui.label(tilt_words(stroll.felt.right, "Falls left", "Falls right", "Level across"))
    ui.label(tilt_words(stroll.felt.forward, "Uphill", "Downhill", "Level ahead"))
  })

  ui.column(() => {
    heading("{stroll.steps_left().with_noun("step", "steps")} left")
    ui.label("■".repeat(stroll.steps_left()) + "·".repeat(max_steps - stroll.steps_left()))
  })

  ui.text(
    if stroll.steps_left() == 0 {
      "That's the end of your stroll. Press Enter to aim."
    } else {
      "The arrow points downhill, where your weight goes. Walk where you think the ball will roll."
    },
    style: muted,
  )
}

// Draws two soles, toes toward the cup, shaded by how much of her weight is on each part.
fn soles(tilt: Tilt) -> List<Text> {
  [(4, 1), (4, 1), (3, 0), (3, -1)].map(((width, forward)) => {
    left = shade(tilt.forward * forward - tilt.right).repeat(width)
    right = shade(tilt.forward * forward + tilt.right).repeat(width)
    " ".repeat(7 - width) + left + "   " + right
  })
}

fn shade(extra_weight: Int) -> Str {
  ["·", "░", "░", "▒", "▓", "▓", "█"][extra_weight.clamp(-3, 3) + 3]
}

fn tilt_words(percent: Int, negative: Str, positive: Str, level: Str) -> Text {
  if percent == 0 { return level }
  way = if percent < 0 { negative } else { positive }
  "{way.pad_end(12)} {percent.abs()}%  {steepness(percent.abs())}"
}

table steepness(percent: Int) -> Str {
  1    => "slightly"
  2    => "clearly"
  3    => "strongly"
  else => "steeply"
}

pub fn aiming(putt: Putt) {
  ui.column(() => {
    heading("Aim")
    ui.label("◀ {aim_words(putt.aim)} ▶")
  })

  ui.column(() => {
    heading("Strength")
    ui.label("▼ {length_words(putt.strength)} on level ground ▲")
  })

  ui.text(
    "Aim uphill of the cup, about 8 in for each 1% across a 12 ft putt. "
      + "Add about 2 ft for each 1% uphill, and take it off downhill.",
    style: muted,
  )
}

pub fn rolling(putt: Putt) {
  ui.column(() => {
    heading("Rolling")
    ui.label(putt_words(putt))
  })
}

pub fn reviewing(shot: Shot) { heading(shot.outcome.title) }

fn putt_words(putt: Putt) -> Text { "{aim_words(putt.aim)}, {length_words(putt.strength)}" }

fn aim_words(aim: Aim) -> Text {
  if aim == 0 { "straight" } else { "{aim.abs()} in {if aim < 0 { "left" } else { "right" }}" }
}

fn length_words(inches: Int) -> Text {
  if inches < 12 { return "{inches} in" }
  if inches % 12 == 0 { "{inches / 12} ft" } else { "{inches / 12} ft {inches % 12} in" }
}

expect putt_words(Putt { aim: -14, strength: 150 }) == "14 in left, 12 ft 6 in"
expect putt_words(Putt { aim: 0, strength: 144 }) == "straight, 12 ft"
