// The logbook on the screen: two totals, and a row for each wall.
import extra/term_ui as ui
import extra/tui { Style }
import ./logbook { Entry, Logbook, WallId }
import ./setter { Grade }

// This is worked out once, when the list opens, so a key in it costs little however long it is.
pub type Listing {
  rows: Frozen<List<Frozen<Entry>>>,
  topped: Int,
  hardest_clean: Grade?,
  selected: Size = 0,
}

pub fn Listing.new(book: Logbook) -> Listing {
  rows = book.latest_first()
  clean = rows.filter(entry => entry.best is some(best) and best.style.is_clean)
  Listing {
    topped: rows.count(entry => entry.best is not none),
    hardest_clean: clean.map(entry => entry.wall.grade).max_by(grade => Int(grade)),
    rows: Frozen.of(rows),
  }
}

// Returns none if there are no rows.
pub fn Listing.selected_wall(self) -> WallId? { @rows.get(@selected)?.wall }

// With the longest seed, these just fit in 80 columns.
const columns: List<ui.TableColumn> = [
  ui.TableColumn { title: "Grade", width: :fixed(8) },
  ui.TableColumn { title: "Seed", width: :fixed(20) },
  ui.TableColumn { title: "Attempts", width: :fixed(8) },
  ui.TableColumn { title: "Par", width: :fixed(3) },
  ui.TableColumn { title: "Best" },
  ui.TableColumn { title: "", width: :fixed(11) },
]

fn cells(entry: Entry) -> List<Text> {
  [
    entry.wall.grade.name,
    "{entry.wall.seed}",
    "{entry.attempts}",
    "{entry.par}",
    entry.best?.summary() else "project",
    if entry.unfinished is none { "" } else { "unfinished" },
  ]
}

pub fn Listing.show(edit self) {
  ui.label("Walls topped: {@topped}    Hardest clean: {@hardest_clean?.name else "none"}")
  if @rows.is_empty() {
    ui.label("You haven't attempted a wall yet.")
    ui.spacer()
  } else {
    @selected = ui.table_list("walls", columns, @rows.size, @selected, (row, column) => {
      ui.label(cells(@rows[row])[column])
    })

    if ui.is_pressed(:left) and @selected > 0 { @selected -= 1 }
    if ui.is_pressed(:right) and @selected + 1 < @rows.size { @selected += 1 }
  }

  ui.label("↑ ↓ PgUp PgDn choose a wall   Enter opens it   Esc closes this", style: Style {
    dim: true,
  })
}
