// Looking up and down the wall with the page keys.
import system { FakeDisk, FakeEnv }
import ../app { App }
import ../body { Limb }
import ../keyboard { page_down, page_up }
import ../panel
import ../setter { Grade, set_route }
import ./player { Player }

with Env = FakeEnv.new(), Fs, Disk, FileInfo, FileControl = FakeDisk.new()

type Columns = Int where 80 <= it <= 160
type Rows = Int where 21 <= it <= 50

// The rows of the wall's picture, without the panel or the line of keys.
fn wall_rows(screen: Str, columns: Int) -> List<Text> {
  lines = screen.lines()
  lines[..lines.size - 1].map(line => {
    line.pad_end(columns).char_list()[..columns - panel.width].map(glyph => "{glyph}").join("")
  })
}

// Whether `upper` shows a higher part of the wall, and shares at least a third of it with `lower`.
fn is_just_above(upper: [Text], lower: [Text]) -> Bool {
  for shift in 1..=2 * lower.size / 3 {
    if upper[shift..] == lower[..lower.size - shift] { return true }
  }

  false
}

// Takes the first fall that's on offer, if there is one.
fn App.try_to_fall(edit self) {
  for limb in Limb.all {
    for hold in @game().route.wall.targets(@game().climber, limb) {
      if @game().climber.after(:reach(limb, hold)) is not none { continue }
      @choose(:reach(limb, hold))
      return @commit()
    }
  }
}

test "the player can look at the whole wall, and the next key looks back" {
  var player = Player.on(set_route(1, each(Grade.all)))
  before = player.press("j")
  expect not before.contains("★")
  expect player.press(page_up.repeat(9)).contains("★")
  expect player.press(page_down.repeat(4)) == before
  expect player.press(page_up + "x") == before
}

test "the top can be looked at after a fall" {
  var player = Player.on(set_route(0, :moderate))
  expect player.press("nnnn\rh\rff\rvv\rh\rh\rvvvv\rnn\rh\rh\rfff\r").contains("YOU FELL")
  expect player.press(page_up.repeat(9)).contains("★")
}

test "the ground can be looked at from just off it" {
  var player = Player.on(set_route(24, :hard))
  player.press("h\rh\r")
  expect player.press(page_down.repeat(9)).contains("▀")
}

test "on a tall terminal, the first press of Page Up or Page Down moves the picture" {
  var player = Player.on(set_route(1, :extreme))
  player.session.resize((80, 40))
  bottom = player.press("")
  expect player.press(page_up) != bottom
  top = player.press(page_up.repeat(9))
  expect player.press(page_down) != top
}

test "wherever the climber is, each page key shows more of the wall until its end is in sight" (
  columns: Columns,
  rows: Rows,
  moves: u8,
  falls: Bool,
  starts_upward: Bool,
) {
  set_time_limit(120s)
  route = set_route(5, :hard)
  var player = Player.on(route)
  player.session.resize((columns, rows))
  for move in route.line[..Int(moves) % (route.line.size + 1)] {
    player.app.choose(move)
    player.app.commit()
  }

  if falls { player.app.try_to_fall() }
  var seen = wall_rows(player.press(""), columns)
  for is_upward in [starts_upward, not starts_upward, starts_upward] {
    (key, end) = if is_upward { (page_up, "★") } else { (page_down, "▀") }
    for _ in 0..5 {
      next = wall_rows(player.press(key), columns)
      has_moved = if is_upward { is_just_above(next, seen) } else { is_just_above(seen, next) }
      expect has_moved or (next == seen and seen.any(row => row.contains(end)))
      seen = next
    }

    expect seen.any(row => row.contains(end))
  }
}
