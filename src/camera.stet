// Fits the wall to a frame of cells, and draws lines on it in Braille dots. A cell has two dots
// across and four down, which makes them about square.
import extra/tui { Frame, Style }
import ./pose { Spot }
import ./wall { Wall }

// At least this much of the wall's height is shown if there's room, in cm.
const view_height = 420.0

// In cm. Any coarser than this, and two holds could fall in one cell.
const coarsest_dot = 5.0

// `left` is the column of the wall's left edge. `ground` is the first row under the wall, which may
// be far below the frame.
pub data Camera { cm_per_dot: F64, left: Int, ground: Int }

// Centers the wall, and keeps the height `focus` in the middle until the ground or the top shows.
pub fn Camera.new(wall: Wall, columns: Int, rows: Int, focus: F64) -> Camera {
  fitted = max(F64(wall.width) / F64(2 * columns), view_height / F64(4 * rows))
  cm_per_dot = min(fitted, coarsest_dot)
  (cell_width, cell_height) = (2.0 * cm_per_dot, 4.0 * cm_per_dot)
  highest_ground = whole(F64(wall.height) / cell_height) + 1
  Camera {
    cm_per_dot,
    left: (columns - whole(F64(wall.width) / cell_width)) / 2,
    ground: max(rows - 1, min(rows / 2 + whole(focus / cell_height), highest_ground)),
  }
}

// The height in the middle of the frame. Near the ground or the top, that isn't the `focus`.
pub fn Camera.middle(self, rows: Int) -> F64 { (F64(@ground - rows / 2) + 0.5) * 4.0 * @cm_per_dot }

fn whole(number: F64) -> Int {
  number.floor().to_int() else panic("places on a wall are finite")
}

fn Camera.dot(self, spot: Spot) -> (Int, Int) {
  (2 * @left + whole(spot.x / @cm_per_dot), 4 * @ground - 1 - whole(spot.y / @cm_per_dot))
}

// The column and row that a spot is in.
pub fn Camera.cell(self, spot: Spot) -> (Int, Int) {
  (x, y) = @dot(spot)
  (x.floor_div(2), y.floor_div(4))
}

// The bit for each dot of a Braille character, by row and then column.
const dot_bits: [[u32; 2]; 4] = [[0x01, 0x08], [0x02, 0x10], [0x04, 0x20], [0x40, 0x80]]
const blank_braille: u32 = 0x2800

data Ink { bits: u32, style: Style }

// A cell has one style, which is that of the last line through it.
pub type Sketch { camera: Camera, cells: Map<(Int, Int), Ink> = Map() }

pub fn Sketch.new(camera: Camera) -> Sketch { Sketch { camera } }

// Draws every `spacing`th dot from one spot to the other.
pub fn Sketch.line(edit self, from: Spot, to: Spot, style: Style, spacing: Int = 1) {
  ((x1, y1), (x2, y2)) = (@camera.dot(from), @camera.dot(to))
  count = max(1, max((x2 - x1).abs(), (y2 - y1).abs()))
  for i in 0..=count {
    if i % spacing != 0 { continue }
    x = x1 + (2 * (x2 - x1) * i + count).floor_div(2 * count)
    y = y1 + (2 * (y2 - y1) * i + count).floor_div(2 * count)
    edit ink = @cells.get_or_insert((x.floor_div(2), y.floor_div(4)), Ink { bits: 0, style })
    ink = Ink { bits: ink.bits | dot_bits[y.floor_mod(4)][x.floor_mod(2)], style }
  }
}

pub fn Sketch.ring(edit self, center: Spot, radius: F64, style: Style) {
  for side in 0..8 {
    @line(around(center, radius, 45 * side), around(center, radius, 45 * side + 45), style)
  }
}

fn around(center: Spot, radius: F64, degrees: Int) -> Spot {
  angle = (F64(degrees) + 22.5).to_radians()
  Spot { x: center.x + radius * angle.cos(), y: center.y + radius * angle.sin() }
}

pub fn Sketch.paint(self, edit frame: Frame) {
  for (column, row), ink in @cells {
    glyph = Char.of(blank_braille + ink.bits) else panic("any eight dots make a character")
    frame.put(column, row, "{glyph}", ink.style)
  }
}
