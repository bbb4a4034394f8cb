// Reads a picture of the wall back from its cells, as a player would.
import extra/tui { Frame, Style }
import ./pose { Spot }

pub data Cell { column: Int, row: Int, glyph: Char, style: Style }

// `left` is the first column of rock, and `ground` is the first row under it.
pub data Picture { cells: List<Cell>, cm_per_dot: F64, left: Int, ground: Int }

// Finds where the wall is from its rock and its height marks, without asking the camera.
pub fn Picture.new(frame: Frame, cm_per_dot: F64 = 5.0) -> Picture {
  var cells = List<Cell>(), ground: Int? = none
  for row, runs in frame.runs() {
    var column = 0
    for run in runs {
      if run.text.trim().strip_suffix("m")?.to_int() is some(meters) {
        ground = row + 1 + whole(F64(100 * meters) / cm_per_dot / 4.0)
      }

      for glyph in run.text.chars {
        cells.push(Cell { column, row, glyph, style: run.style })
        column += 1
      }
    }
  }

  left = cells.filter(cell => cell.style.background != :usual).map(cell => cell.column).min()
  Picture {
    cells,
    cm_per_dot,
    left: left else panic("there's no rock"),
    ground: ground else panic("there's no height mark"),
  }
}

fn whole(number: F64) -> Int { number.floor().to_int() else panic("it's finite") }

// The cell that shows this place on the wall, or none if that's out of the picture.
pub fn Picture.at(self, spot: Spot, columns_right: Int = 0) -> Cell? {
  column = @left + whole(spot.x / @cm_per_dot / 2.0) + columns_right
  row = @ground - 1 - whole(spot.y / @cm_per_dot / 4.0)
  @cells.first_where(cell => cell.column == column and cell.row == row)
}
