// These tests play as a person does, by typing keys and reading the screen.
import file_details
import io
import system { FakeDisk, FakeEnv }
import ./fixtures { short_route }
import ./keyboard { esc }
import ./screens { shown_grips }
import ./playing/player { Player }

with Env = FakeEnv.new(), Fs, Disk, FileInfo, FileControl = FakeDisk.new()

test "after a save fails, the player climbs on and nothing more is written" {
  run_as_written()
  var player = Player.on(short_route())
  player.climb("f")
  saved = copy Fs.files
  Fs.free_bytes = 0
  top = player.climb("j")
  expect top.contains("TOPPED OUT") and top.contains("Not logged: can't write logbook")
  expect not ["Attempt", "ONSIGHT", "New best", "Best"].any(word => top.contains(word))

  Fs.free_bytes = 1_000_000
  expect player.press("sh\rus\rf\r").contains("Not logged: can't write logbook")
  expect screens.dialog_rows(player.press("l")) == ["Not logged: can't write logbook"]
  expect player.press("{esc}w1r\r").contains("1 move,") and Fs.files == saved
}

test "a saved attempt whose moves break the rules is damage" {
  run_as_written()

  // This reaches for a hold that the real wall of that name doesn't have.
  var player = Player.on(short_route(1, :easy))
  player.climb("f")
  saved = copy Fs.files
  screen = player.press("l\r")
  expect screen.contains("Not logged: logbook is damaged") and screen.contains("0 moves")
  expect shown_grips(player.climb("f")) == [96, 97] and Fs.files == saved
  why = player.press("l")
  expect why.contains("easy_1.wall") and why.contains("quit and move that file out")
}

const folder: Path = "/data/one-hold"

// What a file's name can hold, and how a player would know it on the screen.
table NamePart | text: Str    | shown: Str {
  letter       | "x"          | "x"
  words        | "a (copy) "  | "a (copy) "
  accent       | "e\u{301}"   | "e\u{301}"
  wide         | "登"         | "登"
  newline      | "\n"         | `\x0a`
  escape       | "\x1b"       | `\x1b`
  not_utf8     | "\u{10feff}" | `\xff`
}

type BadFile = junk | empty | forbidden | folder | pipe | link_out | broken_link

fn BadFile.make(self, at: Path) {
  match self {
    :junk => io.save(at, "junk")
    :empty => io.save(at, "")
    :forbidden => {
      io.save(at, "junk")
      file_details.chmod(at, 0)
    }
    :folder => io.make_folders(at)
    :pipe => file_details.make_pipe(at, 0o600)
    :link_out => {
      io.save("/data/elsewhere", "junk")
      file_details.make_symlink("/data/elsewhere", at)
    }
    :broken_link => file_details.make_symlink("nowhere", at)
  }
}

test "whatever a bad file is, and whatever it's called, l gives its whole name" (
  bad: BadFile,
  parts: [NamePart],
  repeats: u8,
) {
  run_as_written()
  var name = "", shown = ""
  for part in List.filled(Int(repeats) + 1, copy parts).flat_map(each => each) {
    if system.raw_name_bytes(name + part.text).size > 250 { break }
    name.add(part.text)
    shown.add(part.shown)
  }

  if name.is_empty() { (name, shown) = ("easy_1", "easy_1") }
  io.make_folders(folder)
  bad.make("{folder}/{name}.wall")
  var player = Player.on(short_route())
  reason = if bad is :junk | :empty { "logbook is damaged" } else { "can't read logbook" }
  expect player.press("").contains("Not logged: {reason}")
  rows = screens.dialog_rows(player.press("l"))
  expect rows.join("").replace(" ", "").contains(shown.replace(" ", "") + ".wall")
  expect rows.last() == "To log again, quit and move that file out of the one-hold folder."
}

test "a file that's in the way of saving is named" {
  run_as_written()
  name = each("easy_0.wall", "trial", "one-hold")
  match name {
    "easy_0.wall" => {
      var earlier = Player.on(short_route())
      earlier.climb("r")
      file_details.chmod("{folder}/{name}", 0o444)
    }
    "trial" => io.make_folders("{folder}/{name}")
    else => Fs.files["/data/{name}"] = []
  }

  var player = Player.on(short_route())
  expect player.climb("r").contains("Not logged: can't write logbook")
  expect screens.dialog_rows(player.press("l")).has(name)
}

test "a name that takes the most room still fits at 80 by 21" {
  run_as_written()
  io.make_folders(folder)
  BadFile.junk.make("{folder}/{"\n".repeat(250)}.wall")
  var player = Player.on(short_route())
  rows = screens.dialog_rows(player.press("l"))
  expect rows.join("").contains(`\x0a`.repeat(250) + ".wallTo log again, quit and move")
}

test "no file is blamed for a folder that can't be written" {
  run_as_written()
  var player = Player.on(short_route())
  player.climb("r")
  file_details.chmod(folder, 0o555)
  expect screens.dialog_rows(player.press("r\rl")) == ["Not logged: can't write logbook"]
}

const wall_file: Path = "/data/one-hold/easy_0.wall"

// Each of these saves the wall, given a move there to rewind or drop.
const saving_keys: List<Str> = ["r\r", "h", "u", "s\r", "ld\r"]

// What can be done to a wall's file behind the program's back.
table Meddling    | is_change: Bool {
  flip_a_bit      | true
  add_a_byte      | true
  empty           | true
  remove          | true
  put_back_older  | true
  put_folder      | true
  put_broken_link | true
  put_same_bytes  | false
  add_other_wall  | false
}

fn Meddling.apply(self, older: [u8]) {
  bytes = io.read(wall_file)
  if self is :remove | :put_folder | :put_broken_link | :put_same_bytes { io.remove(wall_file) }
  match self {
    :flip_a_bit => {
      // The file keeps its place on the disk, its size and its date.
      before = io.stat(wall_file) else panic("it was just read")
      io.open_to_write(wall_file).write_at(bytes.size - 1, [bytes[bytes.size - 1] ^ 1])
      file_details.set_times(wall_file, before.modified, before.modified)
      expect io.stat(wall_file) == before
    }
    :add_a_byte => io.save(wall_file, concat([bytes, "x"]))
    :empty => io.save(wall_file, "")
    :remove => {}
    :put_back_older => io.save(wall_file, older)
    :put_folder => BadFile.folder.make(wall_file)
    :put_broken_link => BadFile.broken_link.make(wall_file)
    :put_same_bytes => io.save(wall_file, bytes)
    :add_other_wall => io.save("{folder}/easy_1.wall", older)
  }
}

// The keys are refused at once, and from then on no wall is saved, though I can still climb.
fn Player.expect_changed(edit self, keys: Str) {
  before = copy Fs.files
  expect @press(keys).contains("Not logged: logbook has changed")
  @press(esc)
  @visit(2, :easy, "r\r")
  expect @press("").contains(" 1 move,") and Fs.files == before
}

test "any save is refused just when its file isn't as this run read it or last saved it" {
  set_time_limit(120s)
  run_as_written()
  var player = Player.on(short_route())
  player.climb("r")
  older = io.read(wall_file)
  player.climb("r")
  player.leave()

  player = Player.on(short_route())
  if each(false, true) { player.climb("r") }
  (meddling, keys) = (each(Meddling.all), saving_keys[each(0..saving_keys.size)])
  meddling.apply(older)
  if meddling.is_change {
    player.expect_changed(keys)
    expect screens.dialog_rows(player.press("l")).last() == "easy_0.wall"
  } else {
    before = io.read(wall_file)
    expect not player.press(keys).contains("Not logged") and io.read(wall_file) != before
  }
}

test "a wall's first save is refused if anything has taken its file's name" {
  run_as_written()
  var player = Player.on(short_route())
  each(BadFile.all).make(wall_file)
  player.expect_changed(each("r\r", "h"))
  expect screens.dialog_rows(player.press("l")).last() == "easy_0.wall"
}

type Replacement = moved_aside | removed | parent_moved | link_to_copy

// Leaves another folder at the logbook's path, with just the same files in it.
fn Replacement.apply(self) {
  bytes = io.read(wall_file)
  match self {
    :moved_aside | :link_to_copy => io.rename(folder, "/data/old")
    :removed => io.remove_tree(folder)
    :parent_moved => io.rename("/data", "/old")
  }

  if self is :link_to_copy {
    io.make_folders("/copy")
    file_details.make_symlink("/copy", folder)
  } else {
    io.make_folders(folder)
  }

  io.save(wall_file, bytes)
}

test "however the folder is replaced, any save is refused, and only a new copy logs" {
  set_time_limit(120s)
  run_as_written()
  var first = Player.on(short_route())
  first.climb("r")
  each(Replacement.all).apply()
  var second = Player.on(short_route())

  // Wall 1 has no file in either folder.
  (seed, keys) = each((0, "r\r"), (0, "h"), (0, "u"), (0, "s\r"), (0, "ld\r"), (1, "r\r"), (1, "h"))
  first.go_to(seed, :easy)
  first.expect_changed(keys)
  expect screens.dialog_rows(first.press("l")) == ["Not logged: logbook has changed"]
  expect second.climb("f j").contains("New best!")
}

test "a folder that's gone isn't made again" {
  run_as_written()
  var player = Player.on(short_route())
  io.remove(folder)
  player.expect_changed("r\r")
  expect not io.exists(folder)
}
