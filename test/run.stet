// Types into the built program, PROGRAM, on a terminal of its own, and checks what it draws.
//
// It times the slowest hint that's known, and follows it to the top. Then it asks for a random wall
// of the hardest grade, climbs that by the hints, and quits. A failure prints the screen, which has
// the wall's seed.
import exec
import io
import net
import tasks
import extra/tui

// Plays the program's output on `screen`, which is a terminal emulator, until that shows `text`.
fn wait_for(terminal: net.Conn, edit screen: tui.Pane, text: Str, limit: Duration = 60s) {
  while not screen.frame(0).text().contains(text) {
    output = tasks.limit_waits(limit, () => terminal.next()) catch _ { none }
    _ = screen.push(output else panic("it didn't show {text}, but {screen.frame(0).text()}"))
  }
}

fn main() {
  program = Env.get("PROGRAM") else panic("PROGRAM isn't set")
  options = exec.Start {
    input: :terminal,
    output: :terminal,
    rows: 24,
    columns: 80,
    settings: [exec.any_env("XDG_DATA_HOME", io.real_path("."))],
    input_permit: exec.any_input(),
  }

  :started(child) =
    exec.start("{program} --grade extreme --seed 203", options) else panic("it didn't start")
  terminal = Exec.stream(child, :input) else panic("it has no terminal")
  var screen = tui.Pane.new(80, 24, 0)
  wait_for(terminal, edit screen, "One Hold at a Time")
  terminal.add("ffff\rfffff\rr\r".bytes)
  wait_for(terminal, edit screen, "3 moves")
  terminal.add("h".bytes)
  wait_for(terminal, edit screen, "Hint: this leads to the top.", limit: 5s)
  terminal.add("h\n".repeat(200).bytes)
  wait_for(terminal, edit screen, "TOPPED OUT")
  terminal.add("w5".bytes)
  wait_for(terminal, edit screen, " 0 moves")
  wait_for(terminal, edit screen, ", extreme")
  terminal.add("h\r".repeat(200).bytes)
  wait_for(terminal, edit screen, "TOPPED OUT")
  terminal.add("q".bytes)
  wait_for(terminal, edit screen, "To climb this wall again: --grade extreme --seed ")

  // Read to the end, since it can't end while the terminal's buffer is full.
  while tasks.limit_waits(10s, () => terminal.next()) is not none {}
  if not exec.wait_for_end(child) is :exited(0) { panic("it didn't end cleanly") }
}
