// What the player is told when nothing is being logged: the panel's reason, and the dialog that
// takes the list's place and names the file to blame.
import system
import extra/term_ui as ui
import extra/tui { Style }
import ./keys
import ./screen_size
import ./trouble { Trouble }

// A reason has to fit on one row of the panel.
pub table reason(trouble: Trouble) -> Str {
  :no_home       => "HOME isn't set"
  :in_use        => "logbook is in use"
  :damaged(_)    => "logbook is damaged"
  :unreadable(_) => "can't read logbook"
  :unwritable(_) => "can't write logbook"
  :changed(_)    => "logbook has changed"
}

pub fn show_reason(trouble: Trouble) {
  ui.label("Not logged: {reason(trouble)}", style: Style { color: :yellow, bold: true })
}

const width_without_name = 40

// A name gets all of the smallest terminal, apart from the dialog's border and a space on each
// side. At 80 columns the longest name, with all of its 255 bytes escaped, takes 14 rows.
const width_with_name = screen_size.min_columns
const name_width = width_with_name - 4

// Returns whether a key closed it.
pub fn show_dialog(trouble: Trouble) -> Bool {
  width = if trouble.file() is none { width_without_name } else { width_with_name }
  var is_closed = false
  ui.dialog("no logbook", "Logbook (Esc closes this)", width: :fixed(width), () => {
    show_reason(trouble)
    if trouble.file() is some(name) {
      ui.label("This file is the cause:")
      show_file_name(name)
      if trouble is :damaged(_) | :unreadable(_) {
        ui.label("To log again, quit and move that file out of the one-hold folder.")
      }
    }

    is_closed = keys.is_dismissed()
  })

  is_closed
}

// Each row is filled, since wrapping at words would hide spaces, and could run off the screen.
fn show_file_name(name: Str) {
  var row = ""
  for letter in name.chars {
    shown = printable(letter)
    if tui.display_width(row + shown) > name_width { ui.label(replace(edit row, "")) }
    row.add(shown)
  }

  ui.label(row)
}

// A control character, or a byte that isn't UTF-8, is written as in \x0a.
fn printable(letter: Char) -> Text {
  if not letter.is_unsafe_to_print() { return "{letter}" }
  system.raw_name_bytes("{letter}").map(byte => "\\x{Int(byte).hex(2)}").join("")
}
