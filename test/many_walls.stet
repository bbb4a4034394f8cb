// Logs 5,000 walls, each with an unfinished attempt, and times the built program's keys there.
import exec
import io
import net
import tasks
import extra/tui
import /src/attempt { Progress }
import /src/climb { Move }
import /src/logbook { Entry, WallId }
import /src/wall_file

// Types the keys, and plays the program's output on `screen` until that shows `text`.
fn press(terminal: net.Conn, edit screen: tui.Pane, keys: Str, text: Str, limit: Duration = 5s) {
  began = Clock.monotonic()
  terminal.add(keys.bytes)
  while not screen.frame(0).text().contains(text) {
    output = tasks.limit_waits(limit, () => terminal.next()) catch _ { none }
    _ = screen.push(output else panic("it didn't show {text}, but {screen.frame(0).text()}"))
  }

  Console.print("{text}: {Clock.monotonic() - began}")
}

fn main() {
  io.make_folders("one-hold")
  for seed in 1..=5000 {
    wall = WallId { grade: :easy, seed }
    unfinished = Progress { style: :dogged, moves: List.filled(40, Move.rest) }
    entry = Entry { wall, par: 22, attempts: 3, best: none, unfinished, last_played: 5001 - seed }
    io.save("one-hold/{wall_file.name(wall)}", wall_file.encode(entry), durable: false)
  }

  program = Env.get("PROGRAM") else panic("PROGRAM isn't set")
  options = exec.Start {
    input: :terminal,
    output: :terminal,
    rows: 21,
    columns: 80,
    settings: [exec.any_env("XDG_DATA_HOME", io.real_path("."))],
    input_permit: exec.any_input(),
  }

  :started(child) = exec.start("{program}", options) else panic("it didn't start")
  terminal = Exec.stream(child, :input) else panic("it has no terminal")
  var screen = tui.Pane.new(80, 21, 0)
  press(terminal, edit screen, "", "Attempt 3, DOGGED", limit: 60s)
  press(terminal, edit screen, "f\r", "41 moves")
  press(terminal, edit screen, "l", "Walls topped: 0")
  press(terminal, edit screen, "d", "Give up easy wall 1?")
  press(terminal, edit screen, "\rd", "Give up easy wall 2?")
  press(terminal, edit screen, "q\x1b[F", " 5000 ")
  press(terminal, edit screen, "\r", "Wall 5000, easy")
  io.save("one-hold/easy_5000.wall", "changed")
  press(terminal, edit screen, "f\r", "Not logged: logbook has changed")
  press(terminal, edit screen, "l", "easy_5000.wall")
  press(terminal, edit screen, "qq", "To climb this wall again: --grade easy --seed 5000")

  // Read to the end, since it can't end while the terminal's buffer is full.
  while tasks.limit_waits(10s, () => terminal.next()) is not none {}
  if not exec.wait_for_end(child) is :exited(0) { panic("it didn't end cleanly") }
}
