// A picture of the green from above. A foot is two columns wide and one row tall.
import vectors { vec2 }
import extra/tui { Color, Frame, Style }
import ./ground { Vector, far_edge, half_width, is_on_green, near_edge }

pub const columns = 4 * half_width + 3
pub const rows = far_edge - near_edge + 1

// The background is nearly gray, or a terminal with 16 colors would round it to the grass's green.
const rough = Style { color: :rgb(44, 116, 56), background: :rgb(24, 40, 28), dim: true }

// A Braille character has two columns of four dots, so a dot is three inches square.
const blank_braille: u32 = 0x2800
const braille_bits: [[u8; 2]; 4] = [[0x01, 0x08], [0x02, 0x10], [0x04, 0x20], [0x40, 0x80]]

// A cell shows its dots if it has any, and otherwise its glyph.
data Cell { glyph: Char, style: Style, dots: u8 = 0 }

pub type Chart { cells: List<Cell> } where cells.size == columns * rows

// `grass` gives the color of the green at a point.
pub fn Chart.new(grass: fn(Vector) -> Color) -> Chart {
  cells = List.filled_by(columns * rows, index => {
    center = point_at(F64(index % columns) + 0.5, F64(index / columns) + 0.5)
    if is_on_green(center) {
      Cell { glyph: ' ', style: Style { background: grass(center) } }
    } else {
      Cell { glyph: ',', style: rough }
    }
  })

  Chart { cells }
}

// Converts from columns and rows, which are counted from the chart's top left corner.
fn point_at(column: F64, row: F64) -> Vector {
  vec2((column - F64(columns) / 2.0) / 2.0, F64(far_edge) + 0.5 - row)
}

fn place_of(point: Vector) -> Vector {
  vec2(point.x * 2.0 + F64(columns) / 2.0, F64(far_edge) + 0.5 - point.y)
}

// A ball in the rough can be just off the chart, and is then drawn at its edge.
fn index_of(point: Vector) -> Size {
  place = place_of(point)
  place.y.to_int_clamped(0, rows - 1) * columns + place.x.to_int_clamped(0, columns - 1)
}

// Centers the text on the point.
pub fn Chart.mark(edit self, point: Vector, text: Str, style: Style) {
  for at, glyph in text.char_list() {
    edit cell = @cells[index_of(point + vec2(F64(at - text.char_count() / 2) / 2.0, 0.0))]
    cell = Cell { glyph, style: cell.restyled(style) }
  }
}

// A cell has one style, so a dot takes the place of any there that have another.
pub fn Chart.dot(edit self, point: Vector, style: Style) {
  place = place_of(point)
  across = (place.x.floor_mod(1.0) * 2.0).to_int_clamped(0, 1)
  down = (place.y.floor_mod(1.0) * 4.0).to_int_clamped(0, 3)
  edit cell = @cells[index_of(point)]
  if cell.style == rough or not is_on_green(point) { return }
  if cell.style != cell.restyled(style) { cell = Cell { glyph: ' ', style: cell.restyled(style) } }
  cell.dots |= braille_bits[down][across]
}

// Puts a dot wherever the level differs from that of the next dot to the right or below.
pub fn Chart.outline(edit self, style: Style, level: fn(Vector) -> F64) {
  for down in 0..rows * 4 {
    for across in 0..columns * 2 {
      point = point_at((F64(across) + 0.5) / 2.0, (F64(down) + 0.5) / 4.0)
      here = level(point)
      if here != level(point + vec2(0.25, 0.0)) or here != level(point - vec2(0.0, 0.25)) {
        @dot(point, style)
      }
    }
  }
}

// The grass shows through, unless the style has a background.
fn Cell.restyled(self, style: Style) -> Style {
  if style.background is :usual { Style { ..style, background: @style.background } } else { style }
}

fn Cell.shown(self) -> Char {
  if @dots == 0 { return @glyph }
  Char.of(blank_braille + u32(@dots)) else panic("each pattern of dots is a character")
}

pub fn Chart.paint(self, edit frame: Frame) {
  for index, cell in @cells {
    frame.put(index % columns, index / columns, "{cell.shown()}", cell.style)
  }
}
