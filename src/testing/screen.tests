// Reads a screen as she would.
import vectors { vec2 }
import extra/tui
import ../ground { Vector }

pub data Cell { glyph: Char, style: tui.Style }

// A screen of 80 by 24. It's read without the help of chart.stet, so that a slip there shows.
pub type Screen { rows: List<List<Cell>> }

const ball_column = 21
const ball_row = 19
const panel_column = 45

pub fn Screen.of(frame: tui.Frame) -> Screen {
  rows = frame.runs().map(runs => {
    var cells = List<Cell>()
    for run in runs {
      for glyph in run.text.chars { cells.push(Cell { glyph, style: run.style }) }
    }

    cells.grow_to(80, Cell { glyph: ' ', style: tui.Style {} })
    cells
  })

  Screen { rows }
}

// Returns the bottom line, which names the keys.
pub fn Screen.key_line(self) -> Text { text_of(@rows[@rows.size - 1]) }

fn text_of(cells: [Cell]) -> Text { cells.map(cell => "{cell.glyph}").join("").trim_end() }

// Returns the words beside the chart.
pub fn Screen.panel(self) -> Text {
  @rows[1..22].map(row => text_of(row[panel_column..]) + "\n").join("")
}

// Returns the words beside the chart as one line.
pub fn Screen.panel_words(self) -> Text { @panel().words().list().join(" ") }

// Returns the record's row of marks.
pub fn Screen.marks(self) -> Text {
  @panel().lines().first_where(line => ["▼", "●", "▲"].any(mark => line.starts_with(mark)))
    else panic("there are no marks")
}

// What a review says of a putt, and the record's row of marks below it.
pub data Review {
  outcome: Text,
  finish: Text,
  advice: Text,
  tee: Text = "You set no tee.",
  marks: Text,
}

pub fn Screen.review(self) -> Review {
  [outcome, finish, "", _hers, _best, advice, "", _bend, _drift, tee, ..] =
    @panel().lines() else panic("there's no review")
  Review { outcome, finish, advice, tee, marks: @marks() }
}

// Returns A and B from the review's "Bent most from A to B ft out".
pub fn Screen.bend_feet(self) -> (Int, Int) {
  line = @panel().lines().first_where(line => line.contains("Bent most")) else panic("no review")
  [first, last] = line.words().filter_map(word => word.to_int()) else panic("no feet in {line}")
  (first, last)
}

pub data FeetRow { out: Int, felt: Text, met: Text, is_marked: Bool, has_tee: Bool }

// Reads the feet page's rows, from the bottom up.
pub fn Screen.feet_rows(self) -> List<FeetRow> {
  @panel().lines().reversed().filter(line => line.contains(" ft   ")).map(line => FeetRow {
    out: line[3..6].trim().to_int() else panic("no feet in {line}"),
    felt: line[12..23].trim(),
    met: line[23..],
    is_marked: line[0] == '*',
    has_tee: line[2] == 'T',
  })
}

// Returns the feet page's last two lines, which count her tees and tell of any habit.
pub fn Screen.tee_record(self) -> List<Text> {
  @panel().lines().last_items(2).map(line => copy line)
}

// Returns the style of each sample of a line beside the chart.
pub fn Screen.legend(self) -> List<tui.Style> {
  @rows.filter(row => row[panel_column].glyph == '⠒').map(row => row[panel_column].style)
}

// A foot is two columns wide and one row tall.
pub fn Screen.at(self, point: Vector) -> Cell {
  row = (F64(ball_row) - point.y).round().to_int_clamped(1, 21)
  @rows[row][(F64(ball_column) + point.x * 2.0).round().to_int_clamped(0, 42)]
}

// Returns each point at which the chart has a T.
pub fn Screen.tees(self) -> List<Vector> {
  cell_centers().filter(center => @at(center).glyph == 'T')
}

// Returns each point at which the chart has a footprint.
pub fn Screen.footprints(self) -> List<Vector> {
  cell_centers().filter(center => @at(center).glyph == '"')
}

// Returns the point at the middle of each of the chart's cells.
pub fn cell_centers() -> List<Vector> {
  List.filled_by(43 * 21, index => {
    vec2(F64(index % 43 - ball_column) / 2.0, F64(ball_row - 1 - index / 43))
  })
}

// Where each dot of a Braille character is, in feet from its cell's middle, in Unicode's order.
pub const dot_offsets = [
  vec2(-0.125, 0.375),
  vec2(-0.125, 0.125),
  vec2(-0.125, -0.125),
  vec2(0.125, 0.375),
  vec2(0.125, 0.125),
  vec2(0.125, -0.125),
  vec2(-0.125, -0.375),
  vec2(0.125, -0.375),
]

// Returns the middle of each dot that has this style's color.
pub fn Screen.dots(self, style: tui.Style) -> List<Vector> {
  var dots = List<Vector>()
  for center in cell_centers() {
    cell = @at(center)
    if cell.style.color != style.color or cell.glyph is not '⠁'..='⣿' { continue }
    for bit, offset in dot_offsets {
      if (Int(cell.glyph) >> bit) % 2 == 1 { dots.push(center + offset) }
    }
  }

  dots
}

// Counts the Braille characters in a screen's text.
pub fn dotted_cells(text: Str) -> Int { text.char_list().count(char => char is '⠁'..='⣿') }

// Reads words such as "37 in left, and …" as inches right of the cup, which is 0 if they give none.
pub fn inches_right(words: Str) -> Int {
  match words.words().list() {
    [number, "in", "right,", ..] => number.to_int() else panic("no width in {words}")
    [number, "in", "left,", ..] => -(number.to_int() else panic("no width in {words}"))
    else => 0
  }
}
