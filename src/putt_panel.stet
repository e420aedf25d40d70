// What's beside the chart while she aims, and while the ball rolls.
import extra/term_ui as ui
import ./labels { heading, muted }
import ./lengths { length_words, putt_words, sideways_words }
import ./rolling { Putt }

pub fn aiming(putt: Putt) {
  ui.column(() => {
    heading("Aim")
    ui.label("◀ {sideways_words(putt.aim)} {if putt.aim == 0 { "at" } else { "of" }} the cup ▶")
  })

  ui.column(() => {
    heading("Strength")
    ui.label("▼ {length_words(putt.strength)} on level ground ▲")
  })

  ui.text(
    "Aim uphill of the cup, about 8 in for each 1% across a 12 ft putt. "
      + "Add about 2 ft for each 1% uphill, and take it off downhill.",
    style: muted,
  )
}

pub fn rolling(putt: Putt) {
  ui.column(() => {
    heading("Rolling")
    ui.label(putt_words(putt))
  })
}
