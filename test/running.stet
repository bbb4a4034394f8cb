// The built program, PROGRAM, on a terminal of its own, for the scripts here to type into. Its
// logbook is in the working folder.
import exec
import io
import tasks
import extra/tui

const columns = 80

// `screen` is a terminal emulator, which the program's output is played on.
pub type Running { child: exec.Child, screen: tui.Pane }

pub fn program() -> Setting { Env.get("PROGRAM") else panic("PROGRAM isn't set") }

pub fn Running.start(command: Command, rows: Int) -> Running {
  options = exec.Start {
    input: :terminal,
    output: :terminal,
    rows,
    columns,
    settings: [exec.any_env("XDG_DATA_HOME", io.real_path("."))],
    input_permit: exec.any_input(),
  }

  :started(child) = exec.start(command, options) else panic("it didn't start")
  Running { child, screen: tui.Pane.new(columns, rows, 0) }
}

// Types the keys, waits until the screen shows `text`, and prints how long that took. It panics
// with the screen if the program is silent for as long as `limit`.
pub fn Running.press(edit self, keys: Str, text: Str, limit: Duration = 5s) {
  terminal = Exec.stream(@child, :input) else panic("it has no terminal")
  began = Clock.monotonic()
  terminal.add(keys.bytes)
  while not @shown().contains(text) {
    output = tasks.limit_waits(limit, () => terminal.next()) catch _ { none }
    _ = @screen.push(output else panic("it didn't show {text}, but {@shown()}"))
  }

  Console.print("{text}: {Clock.monotonic() - began}")
}

fn Running.shown(self) -> Text { @screen.frame(0).text() }

pub fn Running.expect_clean_exit(self) {
  terminal = Exec.stream(@child, :input) else panic("it has no terminal")

  // Read to the end, since it can't end while the terminal's buffer is full.
  while tasks.limit_waits(10s, () => terminal.next()) is not none {}
  if not exec.wait_for_end(@child) is :exited(0) { panic("it didn't end cleanly") }
}
