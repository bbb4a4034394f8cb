// What the screen shows, and what each key does.
import extra/term_ui as ui
import ./game { Game }
import ./holds { Kind }
import ./pose { Pose }
import ./scene

pub fn show(edit game: Game) {
  ui.label("One Hold at a Time")
  ui.canvas((edit frame) => scene.draw(edit frame, game, Pose.of(game.climber.stance)))
  hold_legend()
  if ui.is_pressed(:char('q')) { ui.quit() }
}

fn hold_legend() {
  for kind in Kind.all {
    ui.label("{kind.glyph} {kind.name.pad_end(7)}{holds.advice(kind)}")
  }
}
