// How the screen is laid out, and what each key does.
import extra/term_ui as ui
import extra/tui { Key, Style }
import ./app { App }
import ./chart
import ./panels
import ./pictures
import ./stroll { Direction }

const min_columns = 80
const min_rows = 24

// This runs again after every key or timer, so change the state only inside a handler, such as
// `if ui.is_pressed(…)` or `if ui.every(…)`.
pub fn show(edit app: App) {
  ui.with_size((columns, rows) => {
    if columns < min_columns or rows < min_rows {
      ui.text("Make the window at least {min_columns} by {min_rows}, or press q to quit.")
    } else {
      ui.column(padding: ((columns - min_columns) / 2, (rows - min_rows) / 2), () => draw(app))
      handle_keys(edit app)
    }
  })

  if ui.is_pressed(:char('q')) { ui.quit() }
}

fn draw(app: App) {
  ui.row(() => {
    ui.label("Reading Greens by Foot", style: Style { bold: true })
    ui.spacer()
    ui.label("Green {app.green.number}, {app.green.length} ft to the cup")
  })

  ui.row(height: :fixed(chart.rows), gap: 2, () => {
    ui.canvas(width: :fixed(chart.columns), (edit frame) => {
      pictures.walking(app.green.length, app.stroll).paint(edit frame)
    })

    ui.column(width: :fill, gap: 1, () => panels.walking(app.stroll))
  })

  ui.label("")
  ui.label("Arrows walk   q quit", style: panels.muted)
}

fn handle_keys(edit app: App) {
  for direction in Direction.all {
    if keys_for(direction).any(key => ui.is_pressed(key)) { app.walk(direction) }
  }
}

table keys_for(direction: Direction) -> [Key; 3] {
  :forward => [:up, :char('w'), :char('k')]
  :back    => [:down, :char('s'), :char('j')]
  :left    => [:left, :char('a'), :char('h')]
  :right   => [:right, :char('d'), :char('l')]
}
