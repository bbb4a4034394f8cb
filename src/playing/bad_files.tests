// Files that are damaged, or can't be read or written, and how the program names them.
import file_details
import io
import system { FakeDisk, FakeEnv }
import ../fixtures { short_route }
import ../keyboard { esc }
import ../screens { shown_grips }
import ./disk { BadFile, folder }
import ./player { Player }

with Env = FakeEnv.new(), Fs, Disk, FileInfo, FileControl = FakeDisk.new()

// What a file's name can hold, and how a player would know it on the screen.
table NamePart | text: Str    | shown: Str {
  letter       | "x"          | "x"
  words        | "a (copy) "  | "a (copy) "
  accent       | "e\u{301}"   | "e\u{301}"
  wide         | "登"         | "登"
  newline      | "\n"         | `\x0a`
  escape       | "\x1b"       | `\x1b`
  not_utf8     | "\u{10feff}" | `\xff`
}

test "whatever a bad file is, and whatever it's called, l gives its whole name" (
  bad: BadFile,
  parts: [NamePart],
  repeats: u8,
) {
  run_as_written()
  var name = "", shown = ""
  for part in List.filled(Int(repeats) + 1, copy parts).flat_map(each => each) {
    if system.raw_name_bytes(name + part.text).size > 250 { break }
    name.add(part.text)
    shown.add(part.shown)
  }

  if name.is_empty() { (name, shown) = ("easy_1", "easy_1") }
  io.make_folders(folder)
  bad.make("{folder}/{name}.wall")
  var player = Player.on(short_route())
  reason = if bad is :junk | :empty { "logbook is damaged" } else { "can't read logbook" }
  expect player.press("").contains("Not logged: {reason}")
  rows = screens.dialog_rows(player.press("l"))
  expect rows.join("").replace(" ", "").contains(shown.replace(" ", "") + ".wall")
  expect rows.last() == "To log again, quit and move that file out of the one-hold folder."
}

test "a name that takes the most room still fits at 80 by 21" {
  run_as_written()
  io.make_folders(folder)
  BadFile.junk.make("{folder}/{"\n".repeat(250)}.wall")
  var player = Player.on(short_route())
  rows = screens.dialog_rows(player.press("l"))
  expect rows.join("").contains(`\x0a`.repeat(250) + ".wallTo log again, quit and move")
}

test "a saved attempt whose moves break the rules is damage" {
  run_as_written()

  // This reaches for a hold that the real wall of that name doesn't have.
  var player = Player.on(short_route(1, :easy))
  player.climb("f")
  saved = copy Fs.files
  screen = player.press("l\r")
  expect screen.contains("Not logged: logbook is damaged") and screen.contains("0 moves")
  expect shown_grips(player.climb("f")) == [96, 97] and Fs.files == saved
  why = player.press("l")
  expect why.contains("easy_1.wall") and why.contains("quit and move that file out")
}

test "after a save fails, the player climbs on and nothing more is written" {
  run_as_written()
  var player = Player.on(short_route())
  player.climb("f")
  saved = copy Fs.files
  Fs.free_bytes = 0
  top = player.climb("j")
  expect top.contains("TOPPED OUT") and top.contains("Not logged: can't write logbook")
  expect not ["Attempt", "ONSIGHT", "New best", "Best"].any(word => top.contains(word))

  Fs.free_bytes = 1_000_000
  expect player.press("sh\rus\rf\r").contains("Not logged: can't write logbook")
  expect screens.dialog_rows(player.press("l")) == ["Not logged: can't write logbook"]
  expect player.press("{esc}w1r\r").contains("1 move,") and Fs.files == saved
}

test "a file that's in the way of saving is named" {
  run_as_written()
  name = each("easy_0.wall", "trial", "one-hold")
  match name {
    "easy_0.wall" => {
      var earlier = Player.on(short_route())
      earlier.climb("r")
      file_details.chmod("{folder}/{name}", 0o444)
    }
    "trial" => io.make_folders("{folder}/{name}")
    else => Fs.files["/data/{name}"] = []
  }

  var player = Player.on(short_route())
  expect player.climb("r").contains("Not logged: can't write logbook")
  expect screens.dialog_rows(player.press("l")).has(name)
}

test "no file is blamed for a folder that can't be written" {
  run_as_written()
  var player = Player.on(short_route())
  player.climb("r")
  file_details.chmod(folder, 0o555)
  expect screens.dialog_rows(player.press("r\rl")) == ["Not logged: can't write logbook"]
}
