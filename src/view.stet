// What the screen shows, and what each key does.
import extra/term_ui as ui
import ./holds { Kind }

pub fn show() {
  ui.label("One Hold at a Time")
  hold_legend()
  if ui.is_pressed(:char('q')) { ui.quit() }
}

fn hold_legend() {
  for kind in Kind.all {
    ui.label("{kind.glyph} {kind.name.pad_end(7)}{holds.advice(kind)}")
  }
}
