// Reads a picture of the wall back from its cells, and a dialog's words, as a player would.
import extra/tui { Color, Frame, Style }
import ./body { Limb }
import ./panel
import ./pose { Pose, Spot }
import ./screen_size { min_columns, min_rows }
import ./setter { Grade }

pub data Cell { column: Int, row: Int, glyph: Char, style: Style }

// `left` is the first column of rock, and `ground` is the first row under it.
pub data Picture { cells: List<Cell>, cm_per_dot: F64, left: Int, ground: Int }

// Finds where the wall is from its rock and its height marks, without asking the camera.
pub fn Picture.new(frame: Frame, cm_per_dot: F64 = 5.0) -> Picture {
  var cells = List<Cell>(), ground: Int? = none
  for row, runs in frame.runs() {
    var column = 0
    for run in runs {
      if run.text.trim().strip_suffix("m")?.to_int() is some(meters) {
        ground = row + 1 + whole(F64(100 * meters) / cm_per_dot / 4.0)
      }

      for glyph in run.text.chars {
        cells.push(Cell { column, row, glyph, style: run.style })
        column += 1
      }
    }
  }

  left = cells.filter(cell => cell.style.background != :usual).map(cell => cell.column).min()
  Picture {
    cells,
    cm_per_dot,
    left: left else panic("there's no rock"),
    ground: ground else panic("there's no height mark"),
  }
}

fn whole(number: F64) -> Int { number.floor().to_int() else panic("it's finite") }

// The cell that shows this place on the wall, or none if that's out of the picture.
pub fn Picture.at(self, spot: Spot, columns_right: Int = 0) -> Cell? {
  column = @left + whole(spot.x / @cm_per_dot / 2.0) + columns_right
  row = @ground - 1 - whole(spot.y / @cm_per_dot / 4.0)
  @cells.first_where(cell => cell.column == column and cell.row == row)
}

const skin: Color = :numbered(231)

// The middle of a dot, which is counted from the top left of its cell.
fn Picture.spot(self, cell: Cell, across: Int, down: Int) -> Spot {
  Spot {
    x: (F64(2 * (cell.column - @left) + across) + 0.5) * @cm_per_dot,
    y: (F64(4 * (@ground - cell.row) - down) - 0.5) * @cm_per_dot,
  }
}

fn is_braille(cell: Cell) -> Bool { cell.glyph is '\u{2800}'..='⣿' }

// Where on the wall each Braille dot of this color is.
pub fn Picture.dots(self, color: Color) -> List<Spot> {
  // Unicode's order of the eight dots.
  places = [(0, 0), (0, 1), (0, 2), (1, 0), (1, 1), (1, 2), (0, 3), (1, 3)]
  var found = List<Spot>()
  for cell in @cells {
    if cell.style.color != color or not is_braille(cell) { continue }
    for bit, (across, down) in places {
      if (Int(cell.glyph) >> bit) % 2 == 1 { found.push(@spot(cell, across, down)) }
    }
  }

  found
}

pub data Line { from: Spot, to: Spot }

fn Line.at(self, part: F64) -> Spot {
  Spot { x: @from.x + part * (@to.x - @from.x), y: @from.y + part * (@to.y - @from.y) }
}

pub fn distance(a: Spot, b: Spot) -> F64 { ((a.x - b.x).powi(2) + (a.y - b.y).powi(2)).sqrt() }

fn Line.distance(self, spot: Spot) -> F64 {
  (dx, dy) = (@to.x - @from.x, @to.y - @from.y)
  along = (spot.x - @from.x) * dx + (spot.y - @from.y) * dy
  distance(spot, @at(if along <= 0.0 { 0.0 } else { min(along / (dx * dx + dy * dy), 1.0) }))
}

// Rounding a line's ends, and then each of its dots, moves a dot by less than this many dots.
const rounding = 1.25

pub fn Picture.is_on(self, dot: Spot, lines: [Line], spill: F64 = 0.0) -> Bool {
  lines.any(line => line.distance(dot) <= (rounding + spill) * @cm_per_dot)
}

// Whether there are dots all along the line, apart from where a hold or a mark hides it, or it's
// out of the picture.
fn Picture.shows(self, line: Line, dots: [Spot]) -> Bool {
  reach = 2.0 * @cm_per_dot
  for step in 0..=8 {
    spot = line.at(F64(step) / 8.0)
    if dots.any(dot => distance(dot, spot) <= reach) { continue }
    is_hidden = [
      (-reach, -reach),
      (-reach, reach),
      (reach, -reach),
      (reach, reach),
      (0.0, 0.0),
    ].any(((dx, dy)) => {
      cell = @at(Spot { x: spot.x + dx, y: spot.y + dy }) else return true
      cell.glyph != ' ' and not is_braille(cell)
    })

    if not is_hidden { return false }
  }

  true
}

pub fn bones(figure: Pose, limb: Limb) -> List<Line> {
  joint = figure.joint(limb)
  [Line { from: figure.root(limb), to: joint }, Line { from: joint, to: figure.tip(limb) }]
}

// Expects every bone of this pose to be drawn, and no dot of the figure to be anywhere else.
// `picked` has any dots of the figure that are in another color.
pub fn Picture.expect_figure(self, figure: Pose, picked: [Spot] = []) {
  var skeleton = Limb.all.flat_map(limb => bones(figure, limb))
  skeleton.push(Line { from: figure.root(:left_hand), to: figure.root(:right_hand) })
  skeleton.push(Line { from: figure.root(:left_foot), to: figure.root(:right_foot) })
  skeleton.push(Line { from: figure.torso(), to: figure.torso(up: 58) })
  head_radius = 9.0 + rounding * @cm_per_dot

  dots = @dots(skin)
  expect not dots.is_empty()
  expect dots.filter(
    dot => not @is_on(dot, skeleton) and distance(dot, figure.torso(up: 68)) > head_radius
  ) == []
  all = dots + picked
  expect skeleton.filter(bone => not @shows(bone, all)) == []
}

// The rows of a dialog that aren't blank, with one space between their words and no scroll bar.
pub fn dialog_rows(screen: Str) -> List<Text> {
  inside = screen.lines().filter_map(line => line.split_text("│").get(1))
  inside.map(row => row.replace("┃", "").words().list().join(" ")).filter(row => not row.is_empty())
}

// The logbook's totals and its rows, without the headings or the keys.
pub fn logbook_rows(screen: Str) -> List<Text> {
  expect screen.contains("Logbook") and not screen.contains("…")
  dialog_rows(screen).filter(row => {
    row.starts_with("Walls topped") or Grade.from_name(row.cut(' ').0) is not none
  })
}

// The words in the panel of the smallest terminal, with their line breaks taken out.
pub fn panel_words(screen: Str) -> Text {
  rows = screen.lines().first_items(min_rows - 1).map(line => {
    line.pad_end(min_columns).char_list().last_items(panel.width).map(glyph => "{glyph}").join("")
  })

  rows.join(" ").words().list().join(" ")
}

// The row with the attempt's style, which a rewind doesn't bring back.
pub const attempt_row = 3

// The grip that each bar says will be left, which is the last number on its line.
pub fn shown_grips(screen: Str) -> List<Int> {
  [5, 7].map(row => screen.lines()[row].words().last()?.to_int() else panic("no grip in {screen}"))
}
