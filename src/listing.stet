// The logbook on the screen: two totals and a row for each wall.
import extra/term_ui as ui
import extra/tui { Style }
import ./logbook { Entry, Logbook, WallId }
import ./setter { Grade }

// This is only worked out when the list opens or loses a row, so moving through it costs little
// however long it is.
pub type Listing {
  rows: Frozen<List<Frozen<Entry>>>,
  topped: Int,
  hardest_clean: Grade?,
  pub readonly selected: Size,
}

// If `selected` is past the end, the last row is chosen.
pub fn Listing.new(book: Logbook, selected: Size) -> Listing {
  rows = book.listed_latest_first()
  clean = rows.filter(entry => entry.best is some(best) and best.style.is_clean)
  Listing {
    topped: rows.count(entry => entry.best is not none),
    hardest_clean: clean.map(entry => entry.wall.grade).max_by(grade => Int(grade)),
    selected: min(selected, max(rows.size - 1, 0)),
    rows: Frozen.of(rows),
  }
}

// Returns none if there are no rows.
pub fn Listing.selected_entry(self) -> Frozen<Entry>? { @rows.get(@selected) }

// With the longest seed, these just fit in 80 columns.
const columns: List<ui.TableColumn> = [
  ui.TableColumn { title: "Grade", width: :fixed(8) },
  ui.TableColumn { title: "Seed", width: :fixed(20) },
  ui.TableColumn { title: "Attempts", width: :fixed(8) },
  ui.TableColumn { title: "Par", width: :fixed(3) },
  ui.TableColumn { title: "Best" },
  ui.TableColumn { title: "", width: :fixed(11) },
]

fn cells(entry: Entry) -> List<Text> {
  [
    entry.wall.grade.name,
    "{entry.wall.seed}",
    "{entry.attempts}",
    "{entry.par}",
    entry.best?.summary() else "project",
    if entry.unfinished is none { "" } else { "unfinished" },
  ]
}

const keys = "↑ ↓ PgUp PgDn choose a wall   Enter opens it   d gives it up   Esc closes"

// The notice has its row even when it's empty, so that it never scrolls the list.
pub fn Listing.show(edit self, notice: Str) {
  ui.label("Walls topped: {@topped}    Hardest clean: {@hardest_clean?.name else "none"}")
  ui.label(" ")
  if @rows.is_empty() {
    ui.label("No walls to list.")
    ui.spacer()
  } else {
    @selected = ui.table_list("walls", columns, @rows.size, @selected, (row, column) => {
      ui.label(cells(@rows[row])[column])
    })

    if ui.is_pressed(:left) and @selected > 0 { @selected -= 1 }
    if ui.is_pressed(:right) and @selected + 1 < @rows.size { @selected += 1 }
  }

  ui.label(notice, style: Style { color: :cyan })
  ui.label(keys, style: Style { dim: true })
}
