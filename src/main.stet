// one-hold
//
// Runs the climbing puzzle on the terminal until the player quits.
import cli
import io
import screen_io { ScreenIo }
import terminal
import extra/term_ui as ui
import ./setter { Grade }
import ./view { App }

// A turn-based climbing puzzle.
data Options {
  grade: Grade = :easy,  // how hard the wall is
  seed: Int?,            // climb the wall with this number, and not a random one
}

Options is cli.Cli { grade as "-g --grade", seed as "-s --seed" }

// How long the program has to finish after a signal such as SIGTERM.
const time_to_stop = 5s

// With no Alt keys, Esc and a quick second key count as two.
const keys_only = ui.Options { uses_mouse: false, uses_alt: false }

// Takes over the terminal, runs the view until it ends, and then puts the terminal back.
fn run_on_screen(edit app: App) -> ui.Ending {
  (ending, received) = terminal.full_screen(time_to_stop, screen => with ScreenIo = screen.io() {
    ui.run(edit app, keys_only, (edit draft, edit provider) => with ui.View = edit provider {
      view.show(edit draft)
    })
  })

  // If a signal stopped the program, it exits by that signal once main has returned.
  if received is some(signal) { Signals.exit_with_signal(signal) }
  ending
}

fn main() -> u8 {
  options = cli.read<Options>("one-hold") catch e { return cli.report(e) }
  var app = App.new(setter.set_route(options.seed else setter.random_seed(), options.grade))
  ending = run_on_screen(edit app) catch e {
    return io.report(1, "one-hold: can't use the terminal: {e}")
  }

  match ending {
    :quit => {
      route = app.game().route
      Console.print("To climb this wall again: --grade {route.grade.name} --seed {route.seed}")
      0
    }
    :interrupted => 130  // as a shell reports Ctrl-C
  }
}
