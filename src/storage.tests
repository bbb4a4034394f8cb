import codec
import system { FakeDisk }
import ./fixtures { sample_entry }

with Fs, Disk, FileInfo, FileControl = FakeDisk.new()

const sample_file = "book/hard_-5.wall"

fn load_book() -> Logbook { open("book").0 }

fn save_in_book(entry: Entry) {
  (_, opened, _lock) = open("book")
  var folder = opened
  folder.save(entry)
}

test "any entry is read back as it was saved" (drawn: Entry, attempts: u32, plays: u32) {
  entry = Entry { ..drawn, attempts: Int(attempts) + 1, last_played: Int(plays) + 1 }
  save_in_book(entry)
  book = load_book()
  expect book.entry(entry.wall) == Frozen.of(entry)
  expect book.listed_latest_first() == if entry.is_given_up { [] } else { [Frozen.of(entry)] }
}

test "a file from before projects could be given up still opens, and its wall is listed" {
  io.make_folders("book")
  Fs.files[sample_file] = codec.from_hex(
    "82d85836863814731b3e6d338ad98d04efe002181e8272d2e9ecc01fbf24"
      + "07823407e6d262c02ad7c2851cc0277b82503bad42c0d1d5828badf8b20102c04c1e"
  ) else panic("that's hex")

  expect load_book().listed_latest_first() == [Frozen.of(Entry { ..sample_entry(), best: none })]

  // Today's bytes for that entry differ, which isn't a change behind the program's back.
  save_in_book(sample_entry())
  expect load_book().listed_latest_first() == [Frozen.of(sample_entry())]
}

test "one bad file makes the logbook damaged" {
  save_in_book(sample_entry())
  wall = WallId { grade: :easy, seed: 1 }
  Fs.files["book/easy_1.wall"] = each(
    copy "junk".bytes,
    wall_file.encode(sample_entry()),
    wall_file.encode(Entry { ..sample_entry(), wall, attempts: 0 }),
    wall_file.encode(Entry { ..sample_entry(), wall, attempts: Int.max_value() }),
    wall_file.encode(Entry { ..sample_entry(), wall, last_played: Int.max_value() }),
  )

  expect load_book() fails :damaged("easy_1.wall")
}

test "files that aren't the logbook's are passed over" {
  save_in_book(sample_entry())
  for name in ["notes.txt", "._hard_-5.wall"] { Fs.files["book/{name}"] = [1] }
  expect load_book().listed_latest_first() == [Frozen.of(sample_entry())]
}

test "a file that can't be read isn't taken for one that's missing" {
  save_in_book(sample_entry())
  Fs.denied = [sample_file]
  expect load_book() fails :unreadable(some("hard_-5.wall"))
}

test "a trial save and a failed one both leave the folder as it was" {
  save_in_book(sample_entry())
  before = copy Fs.files

  // Opening makes the trial save.
  var folder = open("book").1
  Fs.free_bytes = 0
  expect folder.save(Entry { ..sample_entry(), attempts: 3 }) fails :unwritable(none)
  expect Fs.files == before
}

test "only one lock is held at a time" {
  held = open("book")
  expect open("book") fails :in_use
  _ = take held
  _ = open("book")
}
