// These tests play as a person does, by typing keys and reading the screen.
import file_details
import io
import system { FakeDisk, FakeEnv }
import ./fixtures { short_route }
import ./keyboard { down, esc, left, page_down, page_up, right, up }
import ./screens { logbook_rows, shown_grips }
import ./setter { Grade, set_route }
import ./playing/player { Player }

with Env = FakeEnv.new(), Fs, Disk, FileInfo, FileControl = FakeDisk.new()

test "an empty logbook has no rows, and no key moves the climber behind it" {
  var player = Player.on(set_route(1, :easy))
  before = player.press("usf")
  expect logbook_rows(player.press("l")) == ["Walls topped: 0 Hardest clean: none"]
  expect player.press("{down}\r hs{esc}") == before
}

test "the logbook has totals, and the walls that were played most recently come first" {
  var player = Player.on(short_route())
  player.visit(1, :hard, "f\rj\r")
  player.visit(2, :extreme, "h\rh\r")
  player.visit(3, :severe, "f\ruf\rj\r")
  player.visit(4, :easy, "f\rs\rf\rj\rsr\r")
  player.visit(Int.min_value(), :moderate, "r\r")
  player.visit(1, :hard, "r\r")
  player.visit(3, :severe, "suf")
  player.visit(4, :easy, "s\r")
  expect logbook_rows(player.press("l")) == [
    "Walls topped: 4 Hardest clean: hard",
    "hard 1 2 2 ONSIGHT in 2 unfinished",
    "moderate -9223372036854775808 1 2 project unfinished",
    "easy 4 3 2 REDPOINT in 2",
    "severe 3 1 2 DOGGED in 2",
    "extreme 2 1 2 AIDED in 2",
  ]
}

test "arrows and page keys go through the logbook, and Enter opens that wall" {
  var player = Player.with_fifty_projects()
  (keys, seed) = each(
    ("", 50),
    ("{down}{down}{up}", 49),
    ("{right}{right}{left}", 49),
    (page_down.repeat(5), 1),
    (page_down.repeat(5) + page_up.repeat(5), 50),
  )

  rows = logbook_rows(player.press("l" + keys))
  expect rows.has("easy {seed} 1 2 project unfinished")
  screen = player.press(each("\r", "\n"))
  expect screen.contains("Wall {seed}, easy") and screen.contains("Attempt 1, AIDED")
}

test "after a save fails, the player climbs on and nothing more is written" {
  run_as_written()
  var player = Player.on(short_route())
  player.climb("f")
  saved = copy Fs.files
  Fs.free_bytes = 0
  top = player.climb("j")
  expect top.contains("TOPPED OUT") and top.contains("Not logged: can't write logbook")
  expect not ["Attempt", "ONSIGHT", "New best", "Best"].any(word => top.contains(word))

  Fs.free_bytes = 1_000_000
  expect player.press("sh\rus\rf\r").contains("Not logged: can't write logbook")
  expect screens.dialog_rows(player.press("l")) == ["Not logged: can't write logbook"]
  expect player.press("{esc}w1r\r").contains("1 move,") and Fs.files == saved
}

test "a saved attempt whose moves break the rules is damage" {
  run_as_written()

  // This reaches for a hold that the real wall of that name doesn't have.
  var player = Player.on(short_route(1, :easy))
  player.climb("f")
  saved = copy Fs.files
  screen = player.press("l\r")
  expect screen.contains("Not logged: logbook is damaged") and screen.contains("0 moves")
  expect shown_grips(player.climb("f")) == [96, 97] and Fs.files == saved
  why = player.press("l")
  expect why.contains("easy_1.wall") and why.contains("quit and move that file out")
}

test "d asks first, and Esc or q leaves the list as it was, however it was scrolled" {
  var player = Player.with_fifty_projects()
  saved = copy Fs.files
  before = player.press("l" + page_down.repeat(5) + up.repeat(3))
  question = player.press("d")
  expect question.contains("Give up easy wall 4?")
  expect player.press("{down}{right}{page_up}dhs ") == question
  expect player.press(each(esc, "q")) == before and Fs.files == saved
  expect player.press("{down}d").contains("Give up easy wall 3?")
}

test "giving up chooses the row below, or else the row above" {
  var player = Player.with_fifty_projects()
  (keys, gone, chosen) = each(("", 50, 49), (down.repeat(30), 20, 19), (page_down.repeat(5), 1, 2))
  rows = logbook_rows(player.press("l{keys}d" + each("\r", "\n")))
  expect not rows.has("easy {gone} 1 2 project unfinished")
  expect rows.has("easy {chosen} 1 2 project unfinished")
  expect player.press("\r").contains("Wall {chosen}, easy")
}

test "giving up the wall that I'm on puts me on the ground, and only playing lists it again" {
  var player = Player.on(set_route(1, :easy))
  start = player.press("")
  player.press(each("f\r", "f\rj", "f\ru", "h", "f\rvvv\r", "f\rs\r"))
  empty = player.press("ld\r")
  expect empty.contains("No walls to list.") and player.press("d") == empty
  expect player.press(esc) == start.replace("Attempt 1, ONSIGHT", "Attempt 2, REDPOINT")
  expect player.press("usf{esc}l") == empty
  player.press(esc + each("f\r", "h"))
  expect logbook_rows(player.press("l"))[1..] == ["easy 1 2 22 project unfinished"]
}

test "giving up another wall leaves my climb as it was, even if its seed or grade is the same" {
  var player = Player.on(short_route())
  (seed, grade) = each((1, Grade.hard), (2, Grade.easy))
  player.visit(seed, grade, "f\r")
  player.visit(1, :easy, "r\rf")
  before = player.press("")
  expect logbook_rows(player.press("l{down}d\r"))[1..] == ["easy 1 1 2 project unfinished"]
  expect player.press(esc) == before
}

test "on a wall that I've topped, d only says so, until the next key" {
  var player = Player.with_fifty_projects()
  player.session.resize(each((80, 21), (200, 50)))
  before = player.press("h\rh\rl")
  saved = copy Fs.files
  refusal = player.press("d")
  expect refusal.contains("Only a project can be given up.") and refusal.count("Only") == 1
  expect logbook_rows(refusal) == logbook_rows(before)
  expect player.press("x") == before and Fs.files == saved
}

test "if giving up can't be saved, the list says so, and what's saved is left untouched" {
  run_as_written()
  var player = Player.with_fifty_projects()
  saved = copy Fs.files
  Fs.free_bytes = 0
  expect screens.dialog_rows(player.press("ld\r")) == ["Not logged: can't write logbook"]
  Fs.free_bytes = 1_000_000
  expect player.press("d\r{esc}f\r").contains("1 move,") and Fs.files == saved
}

const folder: Path = "/data/one-hold"

// What a file's name can hold, and how a player would know it on the screen.
table NamePart | text: Str    | shown: Str {
  letter       | "x"          | "x"
  words        | "a (copy) "  | "a (copy) "
  accent       | "e\u{301}"   | "e\u{301}"
  wide         | "登"         | "登"
  newline      | "\n"         | `\x0a`
  escape       | "\x1b"       | `\x1b`
  not_utf8     | "\u{10feff}" | `\xff`
}

type BadFile = junk | empty | forbidden | folder | pipe | link_out | broken_link

fn BadFile.make(self, at: Path) {
  match self {
    :junk => io.save(at, "junk")
    :empty => io.save(at, "")
    :forbidden => {
      io.save(at, "junk")
      file_details.chmod(at, 0)
    }
    :folder => io.make_folders(at)
    :pipe => file_details.make_pipe(at, 0o600)
    :link_out => {
      io.save("/data/elsewhere", "junk")
      file_details.make_symlink("/data/elsewhere", at)
    }
    :broken_link => file_details.make_symlink("nowhere", at)
  }
}

test "whatever a bad file is, and whatever it's called, l gives its whole name" (
  bad: BadFile,
  parts: [NamePart],
  repeats: u8,
) {
  run_as_written()
  var name = "", shown = ""
  for part in List.filled(Int(repeats) + 1, copy parts).flat_map(each => each) {
    if system.raw_name_bytes(name + part.text).size > 250 { break }
    name.add(part.text)
    shown.add(part.shown)
  }

  if name.is_empty() { (name, shown) = ("easy_1", "easy_1") }
  io.make_folders(folder)
  bad.make("{folder}/{name}.wall")
  var player = Player.on(short_route())
  reason = if bad is :junk | :empty { "logbook is damaged" } else { "can't read logbook" }
  expect player.press("").contains("Not logged: {reason}")
  rows = screens.dialog_rows(player.press("l"))
  expect rows.join("").replace(" ", "").contains(shown.replace(" ", "") + ".wall")
  expect rows.last() == "To log again, quit and move that file out of the one-hold folder."
}

test "a file that's in the way of saving is named" {
  run_as_written()
  name = each("easy_0.wall", "trial", "one-hold")
  match name {
    "easy_0.wall" => {
      var earlier = Player.on(short_route())
      earlier.climb("r")
      file_details.chmod("{folder}/{name}", 0o444)
    }
    "trial" => io.make_folders("{folder}/{name}")
    else => Fs.files["/data/{name}"] = []
  }

  var player = Player.on(short_route())
  expect player.climb("r").contains("Not logged: can't write logbook")
  expect screens.dialog_rows(player.press("l")).has(name)
}

test "a name that takes the most room still fits at 80 by 21" {
  run_as_written()
  io.make_folders(folder)
  BadFile.junk.make("{folder}/{"\n".repeat(250)}.wall")
  var player = Player.on(short_route())
  rows = screens.dialog_rows(player.press("l"))
  expect rows.join("").contains(`\x0a`.repeat(250) + ".wallTo log again, quit and move")
}

test "no file is blamed for a folder that can't be written" {
  run_as_written()
  var player = Player.on(short_route())
  player.climb("r")
  file_details.chmod(folder, 0o555)
  expect screens.dialog_rows(player.press("r\rl")) == ["Not logged: can't write logbook"]
}

const wall_file: Path = "/data/one-hold/easy_0.wall"

// Each of these saves the wall, given a move there to rewind or drop.
const saving_keys: List<Str> = ["r\r", "h", "u", "s\r", "ld\r"]

// What can be done to a wall's file behind the program's back.
table Meddling    | is_change: Bool {
  flip_a_bit      | true
  add_a_byte      | true
  empty           | true
  remove          | true
  put_back_older  | true
  put_folder      | true
  put_broken_link | true
  put_same_bytes  | false
  add_other_wall  | false
}

fn Meddling.apply(self, older: [u8]) {
  bytes = io.read(wall_file)
  if self is :remove | :put_folder | :put_broken_link | :put_same_bytes { io.remove(wall_file) }
  match self {
    :flip_a_bit => {
      // The file keeps its place on the disk, its size and its date.
      before = io.stat(wall_file) else panic("it was just read")
      io.open_to_write(wall_file).write_at(bytes.size - 1, [bytes[bytes.size - 1] ^ 1])
      file_details.set_times(wall_file, before.modified, before.modified)
      expect io.stat(wall_file) == before
    }
    :add_a_byte => io.save(wall_file, concat([bytes, "x"]))
    :empty => io.save(wall_file, "")
    :remove => {}
    :put_back_older => io.save(wall_file, older)
    :put_folder => BadFile.folder.make(wall_file)
    :put_broken_link => BadFile.broken_link.make(wall_file)
    :put_same_bytes => io.save(wall_file, bytes)
    :add_other_wall => io.save("{folder}/easy_1.wall", older)
  }
}

// The keys are refused at once, and from then on no wall is saved, though I can still climb.
fn Player.expect_changed(edit self, keys: Str) {
  before = copy Fs.files
  expect @press(keys).contains("Not logged: logbook has changed")
  @press(esc)
  @visit(2, :easy, "r\r")
  expect @press("").contains(" 1 move,") and Fs.files == before
}

test "any save is refused just when its file isn't as this run read it or last saved it" {
  set_time_limit(120s)
  run_as_written()
  var player = Player.on(short_route())
  player.climb("r")
  older = io.read(wall_file)
  player.climb("r")
  player.leave()

  player = Player.on(short_route())
  if each(false, true) { player.climb("r") }
  (meddling, keys) = (each(Meddling.all), saving_keys[each(0..saving_keys.size)])
  meddling.apply(older)
  if meddling.is_change {
    player.expect_changed(keys)
    expect screens.dialog_rows(player.press("l")).last() == "easy_0.wall"
  } else {
    before = io.read(wall_file)
    expect not player.press(keys).contains("Not logged") and io.read(wall_file) != before
  }
}

test "a wall's first save is refused if anything has taken its file's name" {
  run_as_written()
  var player = Player.on(short_route())
  each(BadFile.all).make(wall_file)
  player.expect_changed(each("r\r", "h"))
  expect screens.dialog_rows(player.press("l")).last() == "easy_0.wall"
}

type Replacement = moved_aside | removed | parent_moved | link_to_copy

// Leaves another folder at the logbook's path, with just the same files in it.
fn Replacement.apply(self) {
  bytes = io.read(wall_file)
  match self {
    :moved_aside | :link_to_copy => io.rename(folder, "/data/old")
    :removed => io.remove_tree(folder)
    :parent_moved => io.rename("/data", "/old")
  }

  if self is :link_to_copy {
    io.make_folders("/copy")
    file_details.make_symlink("/copy", folder)
  } else {
    io.make_folders(folder)
  }

  io.save(wall_file, bytes)
}

test "however the folder is replaced, any save is refused, and only a new copy logs" {
  set_time_limit(120s)
  run_as_written()
  var first = Player.on(short_route())
  first.climb("r")
  each(Replacement.all).apply()
  var second = Player.on(short_route())

  // Wall 1 has no file in either folder.
  (seed, keys) = each((0, "r\r"), (0, "h"), (0, "u"), (0, "s\r"), (0, "ld\r"), (1, "r\r"), (1, "h"))
  first.go_to(seed, :easy)
  first.expect_changed(keys)
  expect screens.dialog_rows(first.press("l")) == ["Not logged: logbook has changed"]
  expect second.climb("f j").contains("New best!")
}

test "a folder that's gone isn't made again" {
  run_as_written()
  var player = Player.on(short_route())
  io.remove(folder)
  player.expect_changed("r\r")
  expect not io.exists(folder)
}
