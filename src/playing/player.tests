// The tests in this folder play as a person does, by typing keys and reading the screen. This file
// has the player that they share.
import io
import system { FakeDisk, FakeEnv }
import extra/term_ui as ui
import extra/tui { Frame }
import ../app { App }
import ../climb { Move }
import ../controls
import ../fixtures { short_route }
import ../keeper { Keeper }
import ../keyboard
import ../screen_size { min_columns, min_rows }
import ../setter { Grade, Route }
import ../view

with Env = FakeEnv.new(), Fs, Disk, FileInfo, FileControl = FakeDisk.new()

// One run of the program, on the smallest terminal.
pub type Player { pub app: App, pub session: ui.Session, lock: io.Lock? }

// Opens the saved logbook, as main does. Two players need a `data_home` each if both are to log.
pub fn Player.on(route: Route, data_home: Str = "/data") -> Player {
  Env.vars["XDG_DATA_HOME"] = data_home
  (keeper, lock) = Keeper.open()
  Player { app: App.new(keeper, route), session: ui.Session.new((min_columns, min_rows)), lock }
}

// Lets go of the logbook, for a later run to open.
pub fn Player.leave(edit self) { @lock = none }

// Returns the text on the screen after these keys, once the figure has stopped moving.
pub fn Player.press(edit self, keys: Str) -> ignorable Text {
  @session.send_keys(keys, uses_alt: false)
  var screen = @look()
  while @session.next_timeout() is some(wait) {
    @session.advance(wait)
    screen = @look()
  }

  screen
}

pub fn Player.climb(edit self, groups: Str) -> ignorable Text { @press(keyboard.moves(groups)) }

fn Player.look(edit self) -> Text { @frame().text() }

pub fn Player.frame(edit self) -> Frame {
  @session.render((edit provider) => with ui.View = edit provider { view.show(edit @app) })
}

pub fn Player.play(edit self, move: Move) {
  key = if move is :reach(limb, _) { controls.limb_key(limb) } else { 'r' }
  for _ in 0..30 {
    if @app.game().choice != :move(move) { @press("{key}") }
  }

  expect @app.game().choice == :move(move)
  @press("\r")
}

// Goes to a short wall with this seed and grade.
pub fn Player.go_to(edit self, seed: Int, grade: Grade) {
  @app = App.new(@app.keeper, short_route(seed, grade))
}

pub fn Player.visit(edit self, seed: Int, grade: Grade, keys: Str) {
  @go_to(seed, grade)
  @press(keys)
}

// The rows are easy walls, from seed 50 down to seed 1.
pub fn Player.with_fifty_projects() -> Player {
  var player = Player.on(short_route())
  for seed in 1..=50 {
    player.go_to(seed, :easy)
    player.app.ask_for_hint()
  }

  player.go_to(0, :easy)
  player
}
