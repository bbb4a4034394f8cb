// one-hold
//
// Runs the climbing puzzle on the terminal until the player quits.
import cli
import file_changes
import io
import screen_io { ScreenIo }
import terminal
import extra/term_ui as ui
import ./app { App }
import ./keeper { Keeper }
import ./logbook { WallId }
import ./setter { Grade }
import ./storage
import ./view

// A file is only ever saved on condition that it still holds what the program expects. The other
// calls here leave every file as it was.
claim never uses files except [
  files.read,
  file_changes.Snapshot.replace_if_unchanged,
  io.make_folders,
  io.lock,
  storage.try_saving,
]

// Each save first finds that the folder is still the one that this run locked.
claim before file_changes.Snapshot.replace_if_unchanged(_, _, _, _) inside storage.Folder.save {
  last storage.Folder.is_in_place returned true
}

// A turn-based climbing puzzle. With no options, it resumes the logbook's first row if unfinished.
data Options {
  grade: Grade?,  // how hard the wall is (easy by default)
  seed: Int?,     // climb the wall with this number, and not a random one
}

Options is cli.Cli { grade as "-g --grade", seed as "-s --seed" }

// How long the program has to finish after a signal such as SIGTERM.
const time_to_stop = 5s

// With no Alt keys, Esc and a quick second key count as two.
const keys_only = ui.Options { uses_mouse: false, uses_alt: false }

// Takes over the terminal, runs the view until it ends, and then puts the terminal back.
fn run_on_screen(edit app: App) -> ui.Ending {
  (ending, received) = terminal.full_screen(time_to_stop, screen => with ScreenIo = screen.io() {
    ui.run(edit app, keys_only, (edit draft, edit provider) => with ui.View = edit provider {
      view.show(edit draft)
    })
  })

  // If a signal stopped the program, it exits by that signal once main has returned.
  if received is some(signal) { Signals.exit_with_signal(signal) }
  ending
}

fn first_wall(options: Options, keeper: Keeper) -> WallId {
  if options.grade is none and options.seed is none and keeper.waiting_wall() is some(wall) {
    return wall
  }

  WallId { grade: options.grade else :easy, seed: options.seed else setter.random_seed() }
}

pub fn main() -> u8 {
  options = cli.read<Options>("one-hold") catch e { return cli.report(e) }
  (keeper, _lock) = Keeper.open()
  wall = first_wall(options, keeper)
  var app = App.new(keeper, setter.set_route(wall.seed, wall.grade))
  ending = run_on_screen(edit app) catch e {
    return io.report(1, "one-hold: can't use the terminal: {e}")
  }

  match ending {
    :quit => {
      route = app.game().route
      Console.print("To climb this wall again: --grade {route.grade.name} --seed {route.seed}")
      0
    }
    :interrupted => 130  // as a shell reports Ctrl-C
  }
}
