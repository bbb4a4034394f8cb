// The logbook's list of walls.
import system { FakeDisk, FakeEnv }
import ../fixtures { short_route }
import ../keyboard { down, esc, left, page_down, page_up, right, up }
import ../screens { logbook_rows }
import ../setter { set_route }
import ./player { Player }

with Env = FakeEnv.new(), Fs, Disk, FileInfo, FileControl = FakeDisk.new()

test "an empty logbook has no rows, and no key moves the climber behind it" {
  var player = Player.on(set_route(1, :easy))
  before = player.press("usf")
  expect logbook_rows(player.press("l")) == ["Walls topped: 0 Hardest clean: none"]
  expect player.press("{down}\r hs{esc}") == before
}

test "the logbook has totals, and the walls that were played most recently come first" {
  var player = Player.on(short_route())
  player.visit(1, :hard, "f\rj\r")
  player.visit(2, :extreme, "h\rh\r")
  player.visit(3, :severe, "f\ruf\rj\r")
  player.visit(4, :easy, "f\rs\rf\rj\rsr\r")
  player.visit(Int.min_value(), :moderate, "r\r")
  player.visit(1, :hard, "r\r")
  player.visit(3, :severe, "suf")
  player.visit(4, :easy, "s\r")
  expect logbook_rows(player.press("l")) == [
    "Walls topped: 4 Hardest clean: hard",
    "hard 1 2 2 ONSIGHT in 2 unfinished",
    "moderate -9223372036854775808 1 2 project unfinished",
    "easy 4 3 2 REDPOINT in 2",
    "severe 3 1 2 DOGGED in 2",
    "extreme 2 1 2 AIDED in 2",
  ]
}

test "arrows and page keys go through the logbook, and Enter opens that wall" {
  var player = Player.with_fifty_projects()
  (keys, seed) = each(
    ("", 50),
    ("{down}{down}{up}", 49),
    ("{right}{right}{left}", 49),
    (page_down.repeat(5), 1),
    (page_down.repeat(5) + page_up.repeat(5), 50),
  )

  rows = logbook_rows(player.press("l" + keys))
  expect rows.has("easy {seed} 1 2 project unfinished")
  screen = player.press(each("\r", "\n"))
  expect screen.contains("Wall {seed}, easy") and screen.contains("Attempt 1, AIDED")
}
