// How the screen is laid out, and what each key does.
import uuid
import extra/term_ui as ui
import extra/tui { Key, Style }
import ./app { App, Stage }
import ./chart
import ./feet_page
import ./green { Green }
import ./ground { Ground }
import ./labels
import ./pictures
import ./putt_panel
import ./record_panel
import ./review_panel
import ./rolling { ticks_per_second }
import ./shot { Shot }
import ./stroll { Direction, Stroll }
import ./stroll_panel

const min_columns = 80
const min_rows = 24
const ticks_per_frame = 4

// This runs again after every key or timer, so change the state only inside a handler, such as
// `if is_typed(…)` or `if ui.every(…)`.
pub fn show(edit app: App, warning: Text?) {
  ui.with_size((columns, rows) => {
    if columns < min_columns or rows < min_rows {
      ui.text("Make the window at least {min_columns} by {min_rows}, or press q to quit.")
    } else {
      ui.column(
        padding: ((columns - min_columns) / 2, (rows - min_rows) / 2),
        () => draw(app, warning),
      )
      handle_keys(edit app)
    }
  })

  if is_typed(:char('q')) { ui.quit() }
}

fn draw(app: App, warning: Text?) {
  // Nothing on the screen is worked out from another green's ground, or from this one's until the
  // review.
  claim before Ground.height_at(surveyed, _) { may_show(app, surveyed) }
  claim before Ground.fall_at(surveyed, _) { may_show(app, surveyed) }

  ui.row(() => {
    ui.label("Reading Greens by Foot", style: Style { bold: true })
    ui.spacer()
    ui.label("Green {app.green.number}, {app.green.length} ft to the cup")
  })

  ui.row(height: :fixed(chart.rows), gap: 2, () => {
    ui.canvas(width: :fixed(chart.columns), (edit frame) => picture(app).paint(edit frame))
    ui.column(width: :fill, gap: 1, () => panel(app))
  })

  ui.label(warning else "", style: Style { color: :red, bold: true })
  ui.label("{help(app.stage)}   q quit", style: labels.muted)
}

spec fn may_show(app: App, surveyed: Ground) -> Bool {
  app.stage is :reviewing(_, _) and identical(surveyed, app.green.ground)
}

// Only the review is given the green. The other stages get its length, and none of its ground.
fn picture(app: App) -> chart.Chart {
  match app.stage {
    :walking => pictures.walking(app.green.length, app.visit.stroll)
    :aiming => pictures.aiming(app.green.length, app.visit.stroll, app.visit.putt)
    :rolling(shot, tick) => pictures.rolling(app.green.length, shot.path[..tick + 1])
    :reviewing(shot, _) => pictures.reviewing(app.green, app.visit.stroll, shot)
  }
}

// Before the putt, two greens that feel alike where she stands are drawn alike.
pub proof fn picture_hides_the_ground(one: App, other: App) {
  require one.stage is :walking | :aiming, one.stage == other.stage
  require one.green.length == other.green.length
  require one.visit == other.visit

  claim if picture(one) returns drawn { identical(picture(other), drawn) }
}

fn panel(app: App) {
  claim before stroll_panel.show(stroll) { stroll == app.visit.stroll }
  claim before putt_panel.aiming(putt) { putt == app.visit.putt }
  claim before record_panel.show(record) { identical(record, app.record) }
  claim before feet_page.tee_record(record) { identical(record, app.record) }
  claim before review_panel.show(green, stroll, shot) { is_under_review(app, green, stroll, shot) }

  claim before feet_page.tilt_rows(green, stroll, shot) {
    is_under_review(app, green, stroll, shot)
  }

  match app.stage {
    :walking => stroll_panel.show(app.visit.stroll)
    :aiming => putt_panel.aiming(app.visit.putt)
    :rolling(shot, _) => putt_panel.rolling(shot.putt)
    :reviewing(shot, :usual) => review_panel.show(app.green, app.visit.stroll, shot)
    :reviewing(shot, :feet) => ui.column(() => {
      feet_page.tilt_rows(app.green, app.visit.stroll, shot)
      feet_page.tee_record(app.record)
    })
  }

  // A rolling putt is in the record already, which would give away how it ends.
  if app.stage is :walking | :aiming | :reviewing(_, :usual) {
    ui.column(height: :fill, () => {
      ui.spacer()
      record_panel.show(app.record)
    })
  }
}

spec fn is_under_review(app: App, green: Green, stroll: Stroll, shot: Shot) -> Bool {
  app.stage is :reviewing(struck, _)
    and identical(shot, struck)
    and identical(green, app.green)
    and stroll == app.visit.stroll
}

fn help(stage: Stage) -> Str {
  match stage {
    :walking => "Arrows walk   t set tee   Enter take aim   [ ] leaf through greens"
    :aiming => "←→ aim   ↑↓ strength   Space putt   Esc walk on"
    :rolling(_, _) => "Enter skip"
    :reviewing(_, :usual) => "n next green   r try this one again   v watch again   f feet page"
    :reviewing(_, :feet) => "n next green   r try this one again   v watch again   f usual page"
  }
}

// Only Space strikes the ball, so that a key that's held too long can't cost her a putt.
fn handle_keys(edit app: App) {
  for direction in Direction.all {
    if keys_for(direction).any(key => is_typed(key)) { app.move(direction) }
  }

  match app.stage {
    :walking => {
      if is_typed(:char('t')) { app.set_tee() }
      if is_typed(:char('[')) { app.leaf(:lower) }
      if is_typed(:char(']')) { app.leaf(:higher) }
      if is_typed(:enter) { app.take_aim() }
    }
    :aiming => {
      if is_typed(:escape) { app.walk_on() }
      if is_typed(:char(' ')) { app.strike("{uuid.v4(Random.bytes(16))}") }
    }
    :rolling(_, _) => {
      if ui.every("roll", 1s * ticks_per_frame / ticks_per_second) { app.roll_on(ticks_per_frame) }
      if is_typed(:enter) { app.skip_roll() }
    }
    :reviewing(_, _) => {
      if is_typed(:char('n')) { app.next_green() }
      if is_typed(:char('r')) { app.try_again() }
      if is_typed(:char('v')) { app.watch_again() }
      if is_typed(:char('f')) { app.turn_page() }
    }
  }
}

// A capital counts as its small letter, since Caps Lock may be on.
fn is_typed(key: Key) -> Bool {
  ui.is_pressed(key) or (key is :char(letter) and ui.is_pressed(:char(letter.upper_ascii())))
}

table keys_for(direction: Direction) -> [Key; 3] {
  :forward => [:up, :char('w'), :char('k')]
  :back    => [:down, :char('s'), :char('j')]
  :left    => [:left, :char('a'), :char('h')]
  :right   => [:right, :char('d'), :char('l')]
}
