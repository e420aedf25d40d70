// The review's usual page: where the ball went, advice on the putt, and the stretch that bent it.
import extra/term_ui as ui
import ./green { Green }
import ./ground { whole_inches }
import ./judging { Judgment, Line, Pace }
import ./labels { heading, legend, muted }
import ./lengths { length_words, putt_words, sideways_words }
import ./pictures
import ./record { Attempt }
import ./rolling
import ./shot { Shot }
import ./stroll { Spot, Stroll }
import ./tee

pub fn show(green: Green, stroll: Stroll, shot: Shot) {
  claim before tee.judge(spot, rolled) { stroll.tee == spot and identical(rolled, shot) }

  ui.column(() => {
    heading(shot.outcome.title)
    ui.label(finish_words(green, shot))
  })

  ui.column(() => {
    legend("⠒⠒", pictures.ball, "You   {putt_words(shot.putt)}")
    legend("⠒⠒", pictures.best_line, "Best  {putt_words(green.best)}")
    ui.label(advice(green, shot))
  })

  ui.column(() => {
    legend("⠒⠒", pictures.bend, "Bent most {bend_place(shot)}")
    ui.label(drift_words(shot))
    ui.label(tee_words(stroll.tee, shot))
  })

  ui.column(() => {
    legend("⠒⠒", pictures.contour, "Contours, half an inch apart")
    ui.label("Light is high. Arrows go downhill.", style: muted)
  })
}

pub fn finish_words(green: Green, shot: Shot) -> Text {
  if shot.outcome is :holed { return "It's in the cup!" }
  rest = rolling.resting_place(shot.path)
  is_in_rough = not ground.is_on_green(rest)
  beyond = beyond_words(rest.y - F64(green.length))
  right = shot.inches_high * green.high_side().sign
  if shot.outcome is :short {
    if is_in_rough { return "It ran wide, into the rough." }
    if right == 0 { return "It stopped {beyond}." }
  }

  side = if right == 0 { "Over the cup" } else { sideways_words(right) }
  if is_in_rough { "{side}, and into the rough." } else { "{side}, and {beyond}." }
}

// A ball that got level with the cup can still curl back and finish short of it.
fn beyond_words(feet: F64) -> Text {
  "{length_words(max(whole_inches(feet.abs()), 1))} {if feet < 0.0 { "short" } else { "past" }}"
}

pub fn advice(green: Green, shot: Shot) -> Str {
  // The line is judged as it is in her record.
  claim before judging.line_of(judged) { judged == Attempt.new(green, shot) }

  // The words never send her farther to the side where the ball ended.
  claim if shot.ended_high() { not result.starts_with("Too little curve") }
  claim if shot.ended_low() { not result.starts_with("Too much curve") }

  // A putt that doesn't drop is praised only if her aim or her ball was within 2 inches.
  spec was_close = (shot.putt.aim - green.best.aim).abs() <= 2
    or (shot.outcome is :missed_high | :missed_low and shot.inches_high.abs() <= 2)
  claim if result.starts_with("Good line") or result == "Very nearly." { was_close }

  // If neither was, and it isn't blamed on her read, she's told that its pace hid her line.
  claim if shot.outcome is not :holed
      and not was_close
      and judging.line_of(Attempt.new(green, shot)) is :good | :unclear {
    if shot.outcome is not :short and shot.putt.strength > green.best.strength {
      result == "Too firm to judge the line."
    } else {
      result == "Too soft to judge the line."
    }
  }

  if shot.outcome is :holed { return "Well read." }
  Judgment { line, pace } = judging.judge(green, shot)
  advice_for(line, pace)
}

table advice_for(line: Line, pace: Pace) -> Str {
  :good             | :good     => "Very nearly."
  :good             | :too_firm => "Good line, too firm."
  :good             | :too_soft => "Good line, too soft."
  :unclear          | :too_firm => "Too firm to judge the line."
  :unclear          | _         => "Too soft to judge the line."
  :too_little_curve | :good     => "Too little curve, good pace."
  :too_little_curve | :too_firm => "Too little curve, too firm."
  :too_little_curve | :too_soft => "Too little curve, too soft."
  :too_much_curve   | :good     => "Too much curve, good pace."
  :too_much_curve   | :too_firm => "Too much curve, too firm."
  :too_much_curve   | :too_soft => "Too much curve, too soft."
}

fn bend_place(shot: Shot) -> Text {
  (first, last) = shot.bend_feet()
  "from {first} to {last} ft out"
}

fn drift_words(shot: Shot) -> Text {
  drift = whole_inches(shot.bend.drift)
  effect = if drift == 0 { "under an inch" } else { sideways_words(drift) }
  "That took the ball {effect}."
}

fn tee_words(teed: Spot?, shot: Shot) -> Text {
  spot = teed else return "You set no tee."
  (first, last) = shot.bend_feet()
  match tee.judge(spot, shot) {
    :early => "Your tee was {first - spot.y} ft too early."
    :late => "Your tee was {spot.y - last} ft too late."
    :aside => "Your tee was off to the side."
    :on_it => "Your tee was on it. Well chosen."
  }
}
