// The tests in this folder run the real main on a simulated machine, where it's quit, killed and
// started again. This file has what they share.
import extra/tui
import server/scenarios { HostProcess }
import ../keyboard { esc }
import ../main
import ../screens

// Options that choose a wall.
pub const easy_1 = "-g easy -s 1"
pub const hard_1 = "-g hard -s 1"
pub const longest_seed = "-g moderate -s -9223372036854775808"

// These moves top out on easy 1.
pub const line = "v n f j v n j v f n j vv n f v n j f"

// Rows of the logbook.
pub const nothing_topped = "Walls topped: 0 Hardest clean: none"
pub const easy_project = "easy 1 1 22 project unfinished"
pub const moderate_project = "moderate 1 1 22 project unfinished"
pub const hard_project = "hard 1 1 37 project unfinished"

// Runs the scene on a machine that has the program, and nothing saved.
pub fn on_new_machine(environment: [Str] = ["HOME=/me"], scene: fn()) {
  scenarios.run(main.main, autostart: false, settings: environment, scene)
}

pub fn saved_files() -> Map<Text, List<u8>> {
  scenarios.main_host().edit_disk((edit disk) => copy disk.files)
}

// One running copy, on the smallest terminal.
pub type Evening { pub readonly process: HostProcess }

pub fn Evening.start(options: Str = easy_1) -> Evening {
  process = scenarios.start_command(options, has_terminal: true)
  process.resize(80, 21)
  scenarios.wait(1s)
  Evening { process }
}

pub fn Evening.screen(self) -> Text {
  var pane = tui.Pane.new(80, 21, 0)
  _ = pane.push(@process.terminal_output().bytes)
  pane.frame(0).text()
}

// Types the keys, and expects the screen then to show each of the texts.
pub fn Evening.press(self, keys: Str, texts: [Str] = []) -> ignorable Text {
  @process.type_text(keys)
  scenarios.wait(1s)
  screen = @screen()
  for text in texts { expect screen.contains(text) }
  screen
}

pub fn Evening.climb(self, groups: Str, texts: [Str] = []) -> ignorable Text {
  @press(keyboard.moves(groups), texts)
}

pub fn Evening.grips(self) -> List<Int> { screens.shown_grips(@screen()) }

pub fn Evening.logbook(self) -> List<Text> {
  rows = screens.logbook_rows(@press("l"))
  @press(esc)
  rows
}

pub fn Evening.quit(self) {
  @process.type_text("q")
  expect @process.wait_for_exit(1s) == 0
}

// A whole evening. Returns the screen as it was just before the quit.
pub fn press_and_quit(keys: Str, options: Str = easy_1) -> ignorable Text {
  run = Evening.start(options)
  screen = run.press(keys)
  run.quit()
  screen
}

pub fn climb_and_quit(groups: Str, options: Str = easy_1) -> ignorable Text {
  press_and_quit(keyboard.moves(groups), options)
}
