// Her record's counts, a mark for each of her latest reads, and any habit of curve.
import extra/term_ui as ui
import extra/tui { Run, Style }
import ./habit
import ./judging { Line }
import ./labels { heading }
import ./record { Attempt, Record }
import ./shot { Outcome }

pub fn show(record: Record) {
  claim before habit.curve_habit_in(judged) { judged == habit.latest_reads(record) }

  heading("Your record: {record.attempts.size.with_noun("putt", "putts")}")
  for pair in [[Outcome.holed, :missed_high], [Outcome.short, :missed_low]] {
    ui.row(
      () => for outcome in pair {
        ui.label("{outcome.title} {record.count(outcome)}", width: :fill)
      }
    )
  }

  reads = habit.latest_reads(record)
  ui.styled_text(reads.map(attempt => mark_for(judging.line_of(attempt))))
  ui.text(habit_words(reads))
}

pub table mark_for(line: Line) -> Run {
  :too_little_curve => Run { text: "▼", style: Style { color: :red } }
  :good or :unclear => Run { text: "●", style: Style { color: :green } }
  :too_much_curve   => Run { text: "▲", style: Style { color: :yellow } }
}

fn habit_words(reads: [Attempt]) -> Text {
  (little, much) =
    (habit.count_lines(reads, :too_little_curve), habit.count_lines(reads, :too_much_curve))
  match habit.curve_habit_in(reads) {
    :too_few_reads => "Any habit will show once you've played {habit.min_reads} greens."
    :under_reads => "Habit: too little curve (▼) on {little} of your last {reads.size} greens."
    :over_reads => "Habit: too much curve (▲) on {much} of your last {reads.size} greens."
    :balanced =>
      "No habit: too little curve (▼) on {little} of {reads.size}, too much (▲) on {much}."
  }
}
