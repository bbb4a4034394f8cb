// These tests run the real main on a fake terminal. Time is simulated, so waiting takes no time.
import sockets { FakeSignals }
import system { FakeDisk, FakeEnv, FakeLog, FakeStdin, FakeStdout }
import unix { FakeTerminal }
import extra/tui

with Env = FakeEnv.new(),
  Fs, Disk, FileInfo, FileControl = FakeDisk.new(),
  Log = FakeLog.new(),
  Signals = FakeSignals.new(),
  Stdin = FakeStdin { input: [], stays_open: true },
  Stdout, Console = FakeStdout.new(),
  Terminal = FakeTerminal.new()

// The text that this output leaves on a terminal.
fn shown_by(output: [u8]) -> Text {
  var screen = tui.Pane.new(80, 24, 0)
  _ = screen.push(output)
  screen.frame(0).text().trim()
}

// Types these keys and then q. Returns the game's last screen, and what's left after it.
fn play_and_quit(options: Str, keys: Str) -> (Text, Text) {
  Env.arguments = options.words().map(word => "{word}")
  Stdout.out.clear()
  Stdin.after(1s, keys)
  Stdin.after(2s, "q")
  expect main() == 0 and Terminal.mode is :normal
  (in_full_screen, _) = Stdout.out.cut_bytes("\x1b[?1049l")
  (shown_by(in_full_screen), shown_by(Stdout.out))
}

test "q leaves one line, with the wall's whole seed, even on a terminal that's too small" {
  run_as_written()
  Terminal.rows = each(24, 10)
  (_, left) = play_and_quit("-g moderate -s -9223372036854775808", "f")
  expect left == "To climb this wall again: --grade moderate --seed -9223372036854775808"
}

test "the line that q leaves gives the same wall again" {
  set_time_limit(120s)
  run_as_written()
  (options, keys, grade) = each(
    ("", "x", "easy"),
    ("", "w3", "hard"),
    ("-g moderate -s -9223372036854775808", "x", "moderate"),
  )

  (first, left) = play_and_quit(options, keys)
  again = left.strip_prefix("To climb this wall again: ") else panic("it left {left}")
  ["--grade", name, "--seed", seed] = again.words().list() else panic("it left {left}")
  expect name == grade and first.contains("Wall {seed},")
  expect play_and_quit(again, "x") == (first, left)
}

test "q quits, and the terminal is put back" {
  // If the q were lost, the program would rightly keep running.
  run_as_written()
  Stdin.after(2s, "q")
  expect main() == 0 and Terminal.mode is :normal
  expect Stdout.out.contains("Hold")
}

test "Ctrl-C isn't a success" {
  run_as_written()
  Stdin.after(1s, "\x03")
  expect main() == 130 and shown_by(Stdout.out).is_empty()
}

test "the terminal is put back after SIGTERM" {
  run_as_written()  // If the signal were lost, the program would rightly keep running.
  Signals.after(1s, :term)
  _ = main()
  expect Terminal.mode is :normal and Signals.exit_signal == :term
}

test "it says so if there's no terminal" {
  Terminal.attached = false
  expect main() == 1 and Log.lines.any(line => line.contains("can't use the terminal"))
}

test "the options choose the wall" {
  run_as_written()
  Env.arguments = ["--grade", "severe", "--seed", "31337"]
  Stdin.after(1s, "q")
  expect main() == 0 and Stdout.out.contains("31337,") and Stdout.out.contains("severe")
}

test "an unknown grade is refused" {
  Env.arguments = ["--grade", "trivial"]
  expect main() == 2 and Terminal.mode is :normal
}
