// An attempt's style, topping out, starting over and asking for a new wall.
import system { FakeDisk, FakeEnv }
import ../fixtures { short_route }
import ../keyboard { esc }
import ../screens { attempt_row }
import ../setter { set_route }
import ./player { Player }

with Env = FakeEnv.new(), Fs, Disk, FileInfo, FileControl = FakeDisk.new()

test "the panel shows the style so far" {
  var player = Player.on(set_route(1, :easy))
  (keys, style) = each(
    ("", "ONSIGHT"),
    ("uffvr{esc}u", "ONSIGHT"),
    ("f\rvvv", "ONSIGHT"),
    ("f\rvvv\r", "DOGGED"),
    ("f\ru", "DOGGED"),
    ("h{esc}", "AIDED"),
    ("h\ru", "AIDED"),
    ("f\rvvv\rh", "AIDED"),
  )

  expect player.press(keys).lines()[attempt_row].ends_with("Attempt 1, {style}")
}

test "topping out names the style, which h can't spoil, since there's no hint to give" {
  var player = Player.on(short_route())
  top = player.climb("f j")
  expect top.contains("TOPPED OUT! ONSIGHT") and player.press("h") == top
}

test "topping out says New best, or else shows the best" {
  var player = Player.on(short_route())
  ascents: List<(Str, Str)> = [
    ("h{esc}f\rj\r", "New best"),
    ("sr\rr\ruf\rj\r", "New best"),
    ("uj\r", "Best: DOGGED in 3 moves"),
    ("uuuf\rj\r", "New best"),
    ("sr\rr\rf\rj\r", "New best"),
    ("uuuuf\rj\r", "Best: REDPOINT in 4 moves"),
  ]

  for (keys, verdict) in ascents {
    top = player.press(keys)
    expect top.contains(verdict) and top.lower_ascii().count("best") == 1
    expect top.contains("Press s to climb it again.") and not top.contains("…")
    expect player.press("fh\r") == top
  }
}

test "s does nothing before an attempt begins" {
  var player = Player.on(set_route(1, :easy))
  before = player.press("uf")
  expect player.press("s") == before
}

test "s asks before it drops an unfinished attempt, even one that's on the ground" {
  var player = Player.on(set_route(1, :easy))
  start = player.press("")
  before = player.press(each("f\r", "f\rj", "f\ru", "h{esc}", "f\rvvv\r"))
  question = player.press("s")
  expect question.contains("Start over?") and not question.contains("…")
  expect player.press("fhu {esc}") == before
  again = player.press("s" + each("\r", "\n"))
  expect again == start.replace("Attempt 1, ONSIGHT", "Attempt 2, REDPOINT")
  expect player.press("us") == again
}

test "s doesn't ask at the top, unless a rewind has reopened the attempt" {
  var player = Player.on(short_route())
  player.climb("f j")
  expect player.press("s").contains("Attempt 2, REDPOINT")
  expect player.climb("f j").contains("TOPPED OUT! REDPOINT")
  expect player.press("us").contains("Start over?")
}

test "a new wall is only set once a grade is chosen" {
  var player = Player.on(set_route(1, :easy))
  before = player.press("j\r")
  expect player.press("w").contains("extreme")
  expect player.press(esc) == before
  screen = player.press("w3")
  expect screen.contains(", hard")
    and screen.contains("0 moves")
    and not screen.contains("New wall")
}

test "only a grade's number sets a new wall, and q closes a question without quitting" {
  var player = Player.on(set_route(1, :easy))
  before = player.climb("f")
  expect ["Wall 1, easy", " 1 move,", "Attempt 1, ONSIGHT"].all(text => before.contains(text))
  grades = player.press("w")
  expect grades.contains("New wall")
  for key in ["0", "6", "\r", " "] { expect player.press(key) == grades }
  expect player.press("q") == before
  expect player.press("s").contains("Start over?")
  expect player.press("q") == before and not player.session.has_quit()
}
