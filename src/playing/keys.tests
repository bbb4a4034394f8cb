// The keys that choose and commit a move, however the terminal sends them.
import random
import system { FakeDisk, FakeEnv }
import ../fixtures { short_route }
import ../keyboard { backspace, ctrl_h, down, esc, left, page_up, right, up }
import ../screens { shown_grips }
import ../setter { set_route }
import ./player { Player }

with Env = FakeEnv.new(), Fs, Disk, FileInfo, FileControl = FakeDisk.new()

// Keys that terminals send in more than one way, each with its usual bytes first.
const spellings: List<List<Str>> = [
  ["\r", "\n", "\x1bOM"],
  [backspace, ctrl_h],
  [up, "\x1bOA"],
  [down, "\x1bOB"],
  [right, "\x1bOC"],
  [left, "\x1bOD"],
]

test "the keys pick a limb, aim it both ways, and cancel" {
  var player = Player.on(set_route(1, :easy))
  expect player.press("j").contains("Right hand to") and player.press("").contains(" 1/")
  expect player.press(right).contains(" 2/")
  expect player.press(left).contains(" 1/")
  expect player.press(down).contains(" 2/")
  expect player.press(up).contains(" 1/")
  expect player.press("f").contains("Left hand to")
  expect player.press("v").contains("Left foot to")
  expect player.press("n").contains("Right foot to")
  expect player.press(esc).contains("Pick a hand")
  expect player.press("\r").contains("0 moves")
}

test "a limb that can't reach another hold says so, and there's nothing to cycle or commit" {
  var player = Player.on(set_route(1, :easy))
  moved = player.climb("vvv")
  expect moved.contains(" 1 move,") and shown_grips(moved) == [97, 97]
  stuck = player.press("n")
  expect screens.panel_words(stuck)
    .ends_with("Your right foot can't reach another hold. Move a different limb first.")
  for key in ["n", right, "\r", " "] { expect player.press(key) == stuck }
  expect player.press(esc).contains("Pick a hand")
}

test "a route can be climbed with the keys" {
  var player = Player.on(set_route(4, :moderate))
  for move in copy player.app.game().route.line {
    expect not player.press("").contains("TOPPED OUT")
    player.play(move)
  }

  expect player.press("").contains("TOPPED OUT")
}

test "a line feed commits the move, once" {
  var player = Player.on(set_route(1, :easy))
  screen = player.press("f\n")
  expect screen.contains("2.1 of 5.0 m, 1 move, par 22") and shown_grips(screen) == [96, 97]
}

test "after any two keys, a line feed does just what Enter does" {
  keys = ["f", "n", "r", "h", "u", "?", "w", "\r", esc, page_up]
  var main_key = Player.on(short_route()), keypad = Player.on(short_route(), "/other")
  for key in [keys[each(0..keys.size)], keys[each(0..keys.size)]] {
    main_key.press(key)
    keypad.press(key)
  }

  expect keypad.press("\n") == main_key.press("\r")
}

test "a Backspace that's sent as byte 8 rewinds a fall and a move, and is no hint" {
  var player = Player.on(set_route(1, :easy))
  expect player.climb("f vvv").contains("YOU FELL")
  one_move = player.press(ctrl_h)
  expect one_move.contains(" 1 move,") and shown_grips(one_move) == [96, 97]
  expect one_move.contains("Attempt 1, DOGGED") and not one_move.contains("YOU FELL")
  for key in ["?", "l"] {
    dialog = player.press(key)
    expect player.press(ctrl_h) == dialog and player.press(esc) == one_move
  }

  ground = player.press(ctrl_h)
  expect ground.contains(" 0 moves") and shown_grips(ground) == [100, 100]
  expect ground.contains("Attempt 1, DOGGED")
}

test "wherever I am, a key does the same however the terminal sends it" (seed: Int) {
  set_time_limit(120s)
  ways_around = ["f", "n", "r\r", "n\r", "h", "?", "w", "s", "l", "ld", esc, esc, page_up]
  var rng = random.new(seed)
  var usual = Player.on(short_route()), other = Player.on(short_route(), "/other")
  for _ in 0..15 {
    keys = ways_around[rng.below(ways_around.size)]
    expect other.press(keys) == usual.press(keys)
    ways = spellings[rng.below(spellings.size)]
    expect other.press(ways[1 + rng.below(ways.size - 1)]) == usual.press(ways[0])
  }
}
