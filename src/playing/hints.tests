// What a hint previews, and how far it asks me to rewind.
import system { FakeDisk, FakeEnv }
import ../fixtures { short_route }
import ../keyboard { esc }
import ../screens { shown_grips }
import ../setter { set_route }
import ./player { Player }

with Env = FakeEnv.new(), Fs, Disk, FileInfo, FileControl = FakeDisk.new()

fn Player.follow_hints_to_the_top(edit self) {
  for _ in 0..100 {
    if @app.game().is_won() { break }
    screen = @press("h")
    expect screen.contains("Hint: this leads to the top.") and screen.contains("SAFE")
    @press("\r")
  }

  expect @press("").contains("TOPPED OUT")
}

test "a hint previews a move, and leaves it for the player to commit" {
  var player = Player.on(set_route(1, :easy))
  screen = player.press("h")
  expect screen.contains("Hint: this leads")
    and screen.contains("SAFE")
    and screen.contains("0 moves")
  expect not player.press("\r").contains("Hint:")
  expect player.press("h\r".repeat(40)).contains("TOPPED OUT")
}

test "a hint climbs on where rewinding would be shorter" {
  set_time_limit(120s)
  var player = Player.on(set_route(1, :hard))
  (moves, grips) = each(("f", [98, 97]), ("f r r", [100, 100]))
  expect shown_grips(player.climb(moves)) == grips
  player.follow_hints_to_the_top()
}

test "a hint climbs on after ten moves off the setter's line" {
  set_time_limit(120s)
  var player = Player.on(set_route(2, :severe))
  expect shown_grips(player.climb("n vvv j f vv r v nnn vv jj")) == [61, 60]
  player.follow_hints_to_the_top()
}

test "after a fall, the hint's count of rewinds leads back to a way up" {
  var player = Player.on(short_route())
  expect player.press("r\r".repeat(15)).contains("YOU FELL")
  expect player.press("h").contains("Hint: rewind 4 moves.")
  expect player.press("uuuh").contains("Hint: rewind 1 move.")
  expect player.press("uh\rh\r").contains("TOPPED OUT")
}

test "a hint counts back to the last place with a way up, and a fall is one more" {
  set_time_limit(120s)
  var player = Player.on(set_route(4, :extreme))
  expect shown_grips(player.climb("v nn f jj j n v n")) == [34, 59]
  expect player.press("h").contains("Hint: this leads to the top.")
  player.press(esc)
  expect shown_grips(player.climb("j")) == [22, 55]
  expect player.press("h").contains("Hint: rewind 1 move.")
  expect player.press("f\rh").contains("Hint: rewind 2 moves.")
  expect player.climb("nn").contains("YOU FELL")
  expect player.press("h").contains("Hint: rewind 3 moves.")
}

test "a hint asks for one rewind where one is enough" {
  set_time_limit(120s)
  var player = Player.on(set_route(3, :extreme))
  expect shown_grips(player.climb("n f r vv nn jjj f vvv v n")) == [6, 32]
  expect player.press("h").contains("Hint: rewind 1 move.")
  player.press("u")
  player.follow_hints_to_the_top()
}
