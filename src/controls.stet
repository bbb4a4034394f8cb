// What each key does on the wall. The page keys are in view.stet, since they need the camera.
import extra/term_ui as ui
import ./app { App }
import ./body { Limb }
import ./keys

// The left hand's keys are under the player's left hand, and the feet are in the row below.
pub table limb_key(limb: Limb) -> Char {
  :left_hand  => 'f'
  :right_hand => 'j'
  :left_foot  => 'v'
  :right_foot => 'n'
}

pub fn handle_keys(edit app: App) {
  ui.intercept_keys(event => {
    if event is not :key(:page_up | :page_down, _) { app.looking_at = none }
    app.notice.clear()
    false
  })

  for limb in Limb.all {
    if ui.is_pressed(:char(limb_key(limb))) { app.pick(limb) }
  }

  if keys.is_next_pressed() { app.cycle(1) }
  if keys.is_previous_pressed() { app.cycle(-1) }
  if ui.is_pressed(:char('r')) { app.choose(:rest) }
  if ui.is_pressed(:escape) { app.cancel() }
  if keys.is_enter_pressed() or ui.is_pressed(:char(' ')) { app.commit() }
  if ui.is_pressed(:char('u')) or keys.is_backspace_pressed() { app.rewind() }
  if ui.is_pressed(:char('h')) { app.ask_for_hint() }
  if ui.is_pressed(:char('s')) {
    if app.attempt.is_unfinished() { app.dialog = :start_over } else { app.start_over() }
  }

  if ui.is_pressed(:char('l')) { app.show_logbook() }
  if ui.is_pressed(:char('?')) { app.dialog = :help(:climbing) }
  if ui.is_pressed(:char('w')) { app.dialog = :new_wall }
  if ui.is_pressed(:char('q')) { ui.quit() }
}
