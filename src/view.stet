// The screen's layout: the wall, the panel beside it, and any dialog over them.
import extra/term_ui as ui
import ./app { App }
import ./controls
import ./dialogs
import ./help
import ./motion
import ./panel
import ./scene
import ./screen_size { min_columns, min_rows }

// How far each press of Page Up or Page Down looks, in cm.
const look_step = 200.0

pub fn show(edit app: App) {
  ui.with_size((columns, rows) => {
    if columns >= min_columns and rows >= min_rows { return play(edit app, rows) }
    ui.text("Make the terminal at least {min_columns} by {min_rows} to climb, or press q to quit.")
    if ui.is_pressed(:char('q')) { ui.quit() }
  })
}

fn play(edit app: App, screen_rows: Int) {
  if app.motion.is_playing(app.game()) and ui.every("motion", motion.tick) { app.motion.advance() }
  ui.row(height: :fill, gap: 1, () => {
    ui.with_size((columns, rows) => show_wall(edit app, columns, rows))
    panel.show(app.game(), app.standing(), app.notice)
  })

  help.key_line()

  controls.handle_keys(edit app)
  dialogs.show(edit app, screen_rows)
}

// The page keys go on from what's in the picture, so only the camera decides where the wall ends.
fn show_wall(edit app: App, columns: Int, rows: Int) {
  figure = app.motion.figure(app.game())
  middle =
    scene.camera_for(app.game().route.wall, columns, rows, figure, app.looking_at).middle(rows)
  if ui.is_pressed(:page_up) { app.looking_at = middle + look_step }
  if ui.is_pressed(:page_down) { app.looking_at = middle - look_step }
  ui.canvas((edit frame) => scene.draw(edit frame, app.game(), figure, app.looking_at))
}
