// The two pages of help.
import system { FakeDisk, FakeEnv }
import ../fixtures { short_route }
import ../holds
import ../keyboard { down, esc, left, right, up }
import ../screens
import ../setter { set_route }
import ./player { Player }

with Env = FakeEnv.new(), Fs, Disk, FileInfo, FileControl = FakeDisk.new()

const help_words: List<Text> = [
  "Get both hands to the ★. Every move costs grip, and a hand with none lets go. Small holds, "
    + "poor footing and leaning out past your feet all cost more, and one hand pays double while "
    + "the other reaches.",
  "SAFE holds and isn't a dead end; doesn't promise a way to the top",
  "DEAD END holds, but every move after it is a fall",
  "FALL a hand or foot would slip, or a hand would give out",
  "par the route setter's number of moves, which can be beaten",
  "f j pick the left or right hand, and again for its next hold",
  "v n pick the left or right foot, and again for its next hold",
  "arrows go through the holds in reach",
  "r pick a rest",
  "Enter commit the move (or Space); Esc cancels it",
  "u rewind a move or a fall (or Backspace)",
  "PgUp PgDn look up or down the wall",
  "h w q hint, new wall, quit",
]

test "help explains every kind of hold, and no key moves the climber behind it" {
  var player = Player.on(set_route(1, :easy))
  before = player.press("j")
  page = player.press("?")
  for kind in holds.Kind.all { expect page.contains("{kind.glyph} {kind.name}") }
  expect page.contains("hint, new wall, quit")
  expect player.press("f {esc}") == before
}

test "up and down turn the help's pages, and closing it leaves my preview as it was" {
  var player = Player.on(set_route(1, :easy))
  player.climb("f")
  preview = player.press("j")
  expect preview.contains(" 1 move,") and preview.contains("Right hand to")
  first_page = player.press("?")
  expect player.press(down).contains("Styles and the logbook")
  expect player.press(up) == first_page and first_page.contains("How to climb")
  expect player.press(each("?", "q", "\r")) == preview and not player.session.has_quit()
}

test "each page of the help can be read at once, on any terminal that's big enough to play on" {
  var player = Player.on(short_route())
  player.session.resize((each(80, 81, 200), each(21..=26)))
  page = player.press("?")
  inside = page.lines().filter_map(line => line.split_text("│").get(1)).join(" ")
  words = inside.words().list().join(" ")
  for entry in help_words { expect words.contains(entry) }
  for kind in holds.Kind.all {
    expect words.contains("{kind.glyph} {kind.name} {holds.advice(kind)}")
  }

  expect page.contains("Esc closes this") and not page.contains("…")

  second = player.press(right)
  rows = screens.dialog_rows(second)
  for term in ["ONSIGHT", "REDPOINT", "DOGGED", "AIDED", "s start over", "l logbook"] {
    expect rows.any(row => row.starts_with(term))
  }

  expect rows.has("d in the logbook, give up a project; its attempts still count")
  expect not second.contains("…") and player.press(left) == page
}
