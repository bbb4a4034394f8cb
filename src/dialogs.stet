// The dialog that's open over the wall, and what its keys do.
import extra/term_ui as ui
import ./app { App, Dialog }
import ./help
import ./keys
import ./listing { Listing }
import ./logbook { WallId }
import ./not_logged
import ./setter { Grade }

pub fn show(edit app: App, screen_rows: Int) {
  match app.dialog else return {
    :help(page) => app.dialog = help.show(page, screen_rows).map(next => Dialog.help(next))
    :new_wall => new_wall_dialog(edit app)
    :start_over => start_over_dialog(edit app)
    :logbook(_, _) => logbook_dialog(edit app)
    :not_logged(trouble) => if not_logged.show_dialog(trouble) { app.dialog = none }
  }
}

fn new_wall_dialog(edit app: App) {
  ui.dialog("new wall", "New wall", width: :fixed(30), () => {
    for index, grade in Grade.all {
      ui.label("{index + 1}    {grade.name.pad_end(10)}{grade.top / 100} m")
      if ui.is_pressed(:char(Char(u8('1' + index)))) {
        app.open(WallId { grade, seed: setter.random_seed() })
      }
    }

    ui.label("Esc  stay on this one")
    if keys.is_dismissed() { app.dialog = none }
  })
}

fn start_over_dialog(edit app: App) {
  ui.dialog("start over", "Start over?", width: :fixed(40), () => {
    ui.label("This drops your unfinished attempt.")
    ui.label("Enter  start over from the ground")
    ui.label("Esc    keep climbing")
    if keys.is_enter_pressed() {
      app.dialog = none
      app.start_over()
    }

    if keys.is_dismissed() { app.dialog = none }
  })
}

fn logbook_dialog(edit app: App) {
  ui.dialog("logbook", "Logbook", width: :fill, height: :fill, () => {
    if edit app.dialog is some(:logbook(list, asking_about)) {
      list.show(app.notice)
      if ui.is_pressed(:char('d')) and list.selected_entry() is some(entry) {
        if entry.best is none {
          asking_about = entry.wall
        } else {
          app.notice = "Only a project can be given up."
        }
      }

      if keys.is_enter_pressed() and list.selected_entry() is some(entry) { app.open(entry.wall) }
    }

    if keys.is_dismissed() { app.dialog = none }
  })

  // The list is still drawn under the question, or it would forget how far it was scrolled.
  if app.dialog is some(:logbook(list, some(wall))) { give_up_dialog(edit app, list, wall) }
}

fn give_up_dialog(edit app: App, list: Listing, wall: WallId) {
  ui.dialog("give up", "Give up {wall.grade.name} wall {wall.seed}?", width: :fixed(52), () => {
    ui.text("This takes it off the logbook, and drops any unfinished attempt there.")
    ui.label("Enter  give it up")
    ui.label("Esc    keep it")
    if keys.is_enter_pressed() {
      app.give_up(wall)
      app.show_logbook(list.selected)
    }

    if keys.is_dismissed() { app.dialog = :logbook(list, none) }
  })
}
