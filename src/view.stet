// The screen's layout, and what each key does.
import extra/term_ui as ui
import extra/tui { Run, Style }
import ./body { Limb }
import ./game { Game }
import ./panel
import ./pose { Pose }
import ./scene

// The left hand's keys are under the player's left hand, and the feet are in the row below.
table limb_key(limb: Limb) -> Char {
  :left_hand  => 'f'
  :right_hand => 'j'
  :left_foot  => 'v'
  :right_foot => 'n'
}

const key_list: List<(Str, Str)> = [
  ("f j", "hands"),
  ("v n", "feet"),
  ("←→", "aim"),
  ("r", "rest"),
  ("Enter", "commit"),
  ("u", "rewind"),
  ("q", "quit"),
]

pub fn show(edit game: Game) {
  ui.row(height: :fill, gap: 1, () => {
    ui.canvas((edit frame) => scene.draw(edit frame, game, Pose.of(game.climber.stance)))
    panel.show(game)
  })

  ui.styled_text(key_list.flat_map(((key, action)) => [
    Run { text: key, style: Style { bold: true } },
    Run { text: " {action}  ", style: Style { dim: true } },
  ]))

  handle_keys(edit game)
}

fn handle_keys(edit game: Game) {
  for limb in Limb.all {
    if ui.is_pressed(:char(limb_key(limb))) { game.pick(limb) }
  }

  if ui.is_pressed(:right) or ui.is_pressed(:down) { game.cycle(1) }
  if ui.is_pressed(:left) or ui.is_pressed(:up) { game.cycle(-1) }
  if ui.is_pressed(:char('r')) { game.pick_rest() }
  if ui.is_pressed(:escape) { game.cancel() }
  if ui.is_pressed(:enter) or ui.is_pressed(:char(' ')) { game.commit() }
  if ui.is_pressed(:char('u')) or ui.is_pressed(:backspace) { game.rewind() }
  if ui.is_pressed(:char('q')) { ui.quit() }
}
