// What's beside the chart while she strolls.
import extra/term_ui as ui
import extra/tui { Style }
import ./labels { heading, muted }
import ./stroll { Stroll, Tilt, max_steps }

pub fn show(stroll: Stroll) {
  ui.column(() => {
    heading("Under your feet")
    for line in soles(stroll.felt) { ui.label(line, style: Style { color: :yellow }) }
    ui.label(tilt_words(stroll.felt.right, "Falls left", "Falls right", "Level across"))
    ui.label(tilt_words(stroll.felt.forward, "Uphill", "Downhill", "Level ahead"))
  })

  ui.column(() => {
    ui.row(() => {
      heading("{stroll.steps_left().with_noun("step", "steps")} left")
      ui.spacer()

      // The chart can't show the tee while she stands on it.
      if stroll.tee is not none { ui.label("Your tee is set") }
    })

    ui.label("■".repeat(stroll.steps_left()) + "·".repeat(max_steps - stroll.steps_left()))
  })

  ui.text(
    if stroll.steps_left() == 0 {
      "That's the end of your stroll. "
        + "Press Enter to aim, or t to tee the spot where the ball will bend most."
    } else {
      "The arrow points downhill. "
        + "Walk the ball's path, and press t to tee the spot where it will bend most."
    },
    style: muted,
  )
}

// Draws two soles, toes toward the cup, shaded by how much of her weight is on each part.
fn soles(tilt: Tilt) -> List<Text> {
  [(4, 1), (4, 1), (3, 0), (3, -1)].map(((width, forward)) => {
    left = shade(tilt.forward * forward - tilt.right).repeat(width)
    right = shade(tilt.forward * forward + tilt.right).repeat(width)
    " ".repeat(7 - width) + left + "   " + right
  })
}

fn shade(extra_weight: Int) -> Str {
  ["·", "░", "░", "▒", "▓", "▓", "█"][extra_weight.clamp(-3, 3) + 3]
}

fn tilt_words(percent: Int, negative: Str, positive: Str, level: Str) -> Text {
  if percent == 0 { return level }
  way = if percent < 0 { negative } else { positive }
  "{way.pad_end(12)} {percent.abs()}%  {steepness(percent.abs())}"
}

table steepness(percent: Int) -> Str {
  1    => "slightly"
  2    => "clearly"
  3    => "strongly"
  else => "steeply"
}
