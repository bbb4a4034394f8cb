// A wall's file, or the whole folder, that changes behind the program's back.
import file_details
import io
import system { FakeDisk, FakeEnv }
import ../fixtures { short_route }
import ../keyboard { esc }
import ../screens
import ./disk { BadFile, folder }
import ./player { Player }

with Env = FakeEnv.new(), Fs, Disk, FileInfo, FileControl = FakeDisk.new()

const wall_file: Path = "/data/one-hold/easy_0.wall"

// Each of these saves the wall, given a move there to rewind or drop.
const saving_keys: List<Str> = ["r\r", "h", "u", "s\r", "ld\r"]

// What can be done to a wall's file behind the program's back.
table Meddling    | is_change: Bool {
  flip_a_bit      | true
  add_a_byte      | true
  empty           | true
  remove          | true
  put_back_older  | true
  put_folder      | true
  put_broken_link | true
  put_same_bytes  | false
  add_other_wall  | false
}

fn Meddling.apply(self, older: [u8]) {
  bytes = io.read(wall_file)
  if self is :remove | :put_folder | :put_broken_link | :put_same_bytes { io.remove(wall_file) }
  match self {
    :flip_a_bit => {
      // The file keeps its place on the disk, its size and its date.
      before = io.stat(wall_file) else panic("it was just read")
      io.open_to_write(wall_file).write_at(bytes.size - 1, [bytes[bytes.size - 1] ^ 1])
      file_details.set_times(wall_file, before.modified, before.modified)
      expect io.stat(wall_file) == before
    }
    :add_a_byte => io.save(wall_file, concat([bytes, "x"]))
    :empty => io.save(wall_file, "")
    :remove => {}
    :put_back_older => io.save(wall_file, older)
    :put_folder => BadFile.folder.make(wall_file)
    :put_broken_link => BadFile.broken_link.make(wall_file)
    :put_same_bytes => io.save(wall_file, bytes)
    :add_other_wall => io.save("{folder}/easy_1.wall", older)
  }
}

type Replacement = moved_aside | removed | parent_moved | link_to_copy

// Leaves another folder at the logbook's path, with just the same files in it.
fn Replacement.apply(self) {
  bytes = io.read(wall_file)
  match self {
    :moved_aside | :link_to_copy => io.rename(folder, "/data/old")
    :removed => io.remove_tree(folder)
    :parent_moved => io.rename("/data", "/old")
  }

  if self is :link_to_copy {
    io.make_folders("/copy")
    file_details.make_symlink("/copy", folder)
  } else {
    io.make_folders(folder)
  }

  io.save(wall_file, bytes)
}

// The keys are refused at once, and from then on no wall is saved, though I can still climb.
fn Player.expect_changed(edit self, keys: Str) {
  before = copy Fs.files
  expect @press(keys).contains("Not logged: logbook has changed")
  @press(esc)
  @visit(2, :easy, "r\r")
  expect @press("").contains(" 1 move,") and Fs.files == before
}

test "any save is refused just when its file isn't as this run read it or last saved it" {
  set_time_limit(120s)
  run_as_written()
  var player = Player.on(short_route())
  player.climb("r")
  older = io.read(wall_file)
  player.climb("r")
  player.leave()

  player = Player.on(short_route())
  if each(false, true) { player.climb("r") }
  (meddling, keys) = (each(Meddling.all), saving_keys[each(0..saving_keys.size)])
  meddling.apply(older)
  if meddling.is_change {
    player.expect_changed(keys)
    expect screens.dialog_rows(player.press("l")).last() == "easy_0.wall"
  } else {
    before = io.read(wall_file)
    expect not player.press(keys).contains("Not logged") and io.read(wall_file) != before
  }
}

test "a wall's first save is refused if anything has taken its file's name" {
  run_as_written()
  var player = Player.on(short_route())
  each(BadFile.all).make(wall_file)
  player.expect_changed(each("r\r", "h"))
  expect screens.dialog_rows(player.press("l")).last() == "easy_0.wall"
}

test "however the folder is replaced, any save is refused, and only a new copy logs" {
  set_time_limit(120s)
  run_as_written()
  var first = Player.on(short_route())
  first.climb("r")
  each(Replacement.all).apply()
  var second = Player.on(short_route())

  // Wall 1 has no file in either folder.
  (seed, keys) = each((0, "r\r"), (0, "h"), (0, "u"), (0, "s\r"), (0, "ld\r"), (1, "r\r"), (1, "h"))
  first.go_to(seed, :easy)
  first.expect_changed(keys)
  expect screens.dialog_rows(first.press("l")) == ["Not logged: logbook has changed"]
  expect second.climb("f j").contains("New best!")
}

test "a folder that's gone isn't made again" {
  run_as_written()
  var player = Player.on(short_route())
  io.remove(folder)
  player.expect_changed("r\r")
  expect not io.exists(folder)
}
