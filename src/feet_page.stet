// The review's second page, which sets what she felt beside what her ball met.
import extra/term_ui as ui
import extra/tui { Run, Style }
import ./feet
import ./green { Green }
import ./ground { far_edge }
import ./habit
import ./labels { heading, legend, muted }
import ./pictures
import ./record { Record }
import ./shot { Shot }
import ./stroll { Stroll }
import ./tee { Verdict }

// Each row is level with that foot on the chart.
pub fn tilt_rows(green: Green, stroll: Stroll, shot: Shot) {
  claim before feet.felt(walked_on, walk, _) { identical(walked_on, green) and walk == stroll }
  claim before feet.met(rolled_on, rolled, _) {
    identical(rolled_on, green) and identical(rolled, shot)
  }

  (first, last) = shot.bend_feet()
  ui.column(height: :fixed(far_edge + 1), () => {
    heading("Your feet and your ball")
    legend("*", pictures.bend, "is where the ball bent most")
    ui.spacer()
    ui.label("      Out   You felt   Ball met", style: muted)
    for out in reverse 0..green.length + 1 {
      felt = side_tilt_words(feet.felt(green, stroll, out))
      met = side_tilt_words(feet.met(green, shot, out))
      ui.styled_text(
        [
          mark_if(first <= out <= last, "*", pictures.bend),
          Run { text: " " },
          mark_if(stroll.tee?.y == out, "T", pictures.tee),
          Run { text: "{"{out}".pad_start(3)} ft   {felt.pad_end(11)}{met}" },
        ],
        wraps: false,
      )
    }
  })
}

fn mark_if(is_marked: Bool, mark: Str, style: Style) -> Run {
  if is_marked { Run { text: mark, style } } else { Run { text: " " } }
}

fn side_tilt_words(tilt: Int?) -> Text {
  percent = tilt else return "-"
  if percent == 0 { return "level" }
  "{if percent < 0 { "left" } else { "right" }} {percent.abs()}%"
}

pub fn tee_record(record: Record) {
  claim before habit.count_tees(counted, _) { counted == habit.latest_reads(record) }
  claim before habit.tee_habit_in(judged) { judged == habit.latest_reads(record) }

  reads = habit.latest_reads(record)
  ui.label(
    "On it {habit.count_tees(reads, :on_it)}, early {habit.count_tees(reads, :early)}, "
      + "late {habit.count_tees(reads, :late)}, aside {habit.count_tees(reads, :aside)}"
  )
  ui.label(tee_habit_words(habit.tee_habit_in(reads)))
}

table tee_habit_words(error: Verdict?) -> Str {
  some(:early)         => "Habit: you tee too early."
  some(:late)          => "Habit: you tee too late."
  some(:aside)         => "Habit: you tee off to the side."
  some(:on_it) or none => ""
}
