// Giving up a project from the list.
import system { FakeDisk, FakeEnv }
import ../fixtures { short_route }
import ../keyboard { down, esc, page_down, page_up, right, up }
import ../screens { logbook_rows }
import ../setter { Grade, set_route }
import ./player { Player }

with Env = FakeEnv.new(), Fs, Disk, FileInfo, FileControl = FakeDisk.new()

test "d asks first, and Esc or q leaves the list as it was, however it was scrolled" {
  var player = Player.with_fifty_projects()
  saved = copy Fs.files
  before = player.press("l" + page_down.repeat(5) + up.repeat(3))
  question = player.press("d")
  expect question.contains("Give up easy wall 4?")
  expect player.press("{down}{right}{page_up}dhs ") == question
  expect player.press(each(esc, "q")) == before and Fs.files == saved
  expect player.press("{down}d").contains("Give up easy wall 3?")
}

test "giving up chooses the row below, or else the row above" {
  var player = Player.with_fifty_projects()
  (keys, gone, chosen) = each(("", 50, 49), (down.repeat(30), 20, 19), (page_down.repeat(5), 1, 2))
  rows = logbook_rows(player.press("l{keys}d" + each("\r", "\n")))
  expect not rows.has("easy {gone} 1 2 project unfinished")
  expect rows.has("easy {chosen} 1 2 project unfinished")
  expect player.press("\r").contains("Wall {chosen}, easy")
}

test "giving up the wall that I'm on puts me on the ground, and only playing lists it again" {
  var player = Player.on(set_route(1, :easy))
  start = player.press("")
  player.press(each("f\r", "f\rj", "f\ru", "h", "f\rvvv\r", "f\rs\r"))
  empty = player.press("ld\r")
  expect empty.contains("No walls to list.") and player.press("d") == empty
  expect player.press(esc) == start.replace("Attempt 1, ONSIGHT", "Attempt 2, REDPOINT")
  expect player.press("usf{esc}l") == empty
  player.press(esc + each("f\r", "h"))
  expect logbook_rows(player.press("l"))[1..] == ["easy 1 2 22 project unfinished"]
}

test "giving up another wall leaves my climb as it was, even if its seed or grade is the same" {
  var player = Player.on(short_route())
  (seed, grade) = each((1, Grade.hard), (2, Grade.easy))
  player.visit(seed, grade, "f\r")
  player.visit(1, :easy, "r\rf")
  before = player.press("")
  expect logbook_rows(player.press("l{down}d\r"))[1..] == ["easy 1 1 2 project unfinished"]
  expect player.press(esc) == before
}

test "on a wall that I've topped, d only says so, until the next key" {
  var player = Player.with_fifty_projects()
  player.session.resize(each((80, 21), (200, 50)))
  before = player.press("h\rh\rl")
  saved = copy Fs.files
  refusal = player.press("d")
  expect refusal.contains("Only a project can be given up.") and refusal.count("Only") == 1
  expect logbook_rows(refusal) == logbook_rows(before)
  expect player.press("x") == before and Fs.files == saved
}

test "if giving up can't be saved, the list says so, and what's saved is left untouched" {
  run_as_written()
  var player = Player.with_fifty_projects()
  saved = copy Fs.files
  Fs.free_bytes = 0
  expect screens.dialog_rows(player.press("ld\r")) == ["Not logged: can't write logbook"]
  Fs.free_bytes = 1_000_000
  expect player.press("d\r{esc}f\r").contains("1 move,") and Fs.files == saved
}
