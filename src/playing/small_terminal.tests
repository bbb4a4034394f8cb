// A terminal that's too small to play on.
import system { FakeDisk, FakeEnv }
import ../screen_size { min_columns, min_rows }
import ../setter { set_route }
import ./player { Player }

with Env = FakeEnv.new(), Fs, Disk, FileInfo, FileControl = FakeDisk.new()

test "a terminal that's too small says so, and the climb waits" {
  var player = Player.on(set_route(1, :easy))
  before = player.press("j")
  player.session.resize(each((79, 24), (80, 20)))
  expect player.press("\r").contains("at least 80 by 21")
  player.session.resize((0, 0))
  player.press("")
  player.session.resize((min_columns, min_rows))
  expect player.press("") == before
}

test "q quits from a terminal that's too small" {
  var player = Player.on(set_route(1, :easy))
  player.session.resize((40, 10))
  player.press("x")
  expect not player.session.has_quit()
  player.press("q")
  expect player.session.has_quit()
}
