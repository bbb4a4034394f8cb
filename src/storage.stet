// The logbook's folder. Each wall has a file of its own, so a move costs the same to save however
// many walls there are, and can't harm another wall's record.
import file_changes { Snapshot }
import file_details
import io
import system
import unix { Metadata }
import ./logbook { Entry, Logbook, WallId }
import ./trouble { Trouble }
import ./wall_file

// `locked` identifies the folder that this run locked. While the lock keeps that open, no new
// folder can be given its identity.
//
// `known` is what each wall's file held when this run read it or last saved it. An entry that's
// encoded again won't do, since an older version wrote other bytes for it. It's frozen because it's
// copied for each key that's pressed.
pub type Folder { path: Path, locked: Metadata, known: Frozen<Map<WallId, Frozen<Snapshot>>> }

// Hold the lock for as long as the folder is used. It's taken first, so that no other copy can save
// while this one reads.
pub fn open(path: Path) -> (Logbook, Folder, io.Lock) {
  lock = lock_folder(path)
  (book, folder) = load(path, lock)
  check_writable(path)
  (book, folder, lock)
}

// Keeps other copies of the program out until the lock is dropped, or this one ends in any way.
fn lock_folder(path: Path) -> io.Lock {
  io.make_folders(path) catch _ {
    there = io.stat_no_follow(path) catch _ { none }
    is_in_the_way = there is some(stat) and stat.kind is not :folder
    fail Trouble.unwritable(if is_in_the_way { "one-hold" } else { none })
  }

  io.lock("{path}/", wait: 0s) catch e {
    fail if e.reason is :busy { Trouble.in_use } else { Trouble.unreadable(none) }
  }
}

fn load(path: Path, lock: io.Lock) -> (Logbook, Folder) {
  locked = file_details.metadata_of(lock.file) catch _ { fail Trouble.unreadable(none) }
  names = io.list_names(path) catch _ { fail Trouble.unreadable(none) }
  var entries = List<Entry>(), known = Map<WallId, Frozen<Snapshot>>()
  for name in names {
    if not wall_file.is_in_logbook(name) { continue }
    contents = read_file(path, name) catch _ { fail Trouble.unreadable(name) }
    entry = wall_file.decode(contents) else fail Trouble.damaged(name)
    if name != wall_file.name(entry.wall) { fail Trouble.damaged(name) }
    known[entry.wall] = Frozen.of(Snapshot { bytes: contents })
    entries.push(entry)
  }

  (Logbook.new(entries), Folder { path, locked, known: Frozen.of(known) })
}

// Unlike io.read, this doesn't wait forever on a named pipe.
fn read_file(path: Path, name: Str, max_bytes: Int = system.no_limit) -> List<u8> {
  file_details.open_regular_file("{path}/{name}").read_all(max_bytes)
}

// This lets the player be told before an ONSIGHT is at stake.
fn check_writable(path: Path) {
  try_saving(path, "trial") catch e { fail why_unwritable(path, "trial", e) }
}

type OnlyTrying {}

// Begins a save and abandons it.
fn try_saving(path: Path, name: Str) {
  io.save_with("{path}/{name}", _ => fail OnlyTrying {}) catch OnlyTrying(_) {}
}

// A file is to blame if it was refused, and the folder would take another.
fn why_unwritable(path: Path, name: Str, error: io.Error) -> Trouble {
  if error.reason is not :denied | :is_folder | :not_file { return :unwritable(none) }
  try_saving(path, "{name}.other") catch _ { return :unwritable(none) }
  :unwritable(name)
}

// The file has the old entry or the new one, even after a power cut. A signal doesn't stop the
// save, since the screen may still show the move.
pub fn Folder.save(edit self, entry: Entry) {
  (name, contents) = (wall_file.name(entry.wall), wall_file.encode(entry))
  known = @known.get(entry.wall) else Frozen.of(Snapshot { bytes: none })
  as_cleanup(() => {
    if not @is_in_place() { fail Trouble.changed(none) }

    // The save compares the file again, but it can't tell a link or a folder from other faults.
    if has_changed(@path, name, known) { fail Trouble.changed(name) }
    known.replace_if_unchanged("{@path}/{name}", contents) catch e {
      fail if e.reason is :changed { Trouble.changed(name) } else { why_unwritable(@path, name, e) }
    }
  })

  @known.edit_value(files => files[entry.wall] = Frozen.of(Snapshot { bytes: contents }))
}

// A lock moves with its folder, so it keeps nobody out of another that takes the same path.
fn Folder.is_in_place(self) -> Bool {
  there = file_details.metadata(@path, follow: true) catch _ { fail Trouble.unwritable(none) }
  there is some(found) and found.is_same_file(@locked)
}

fn has_changed(path: Path, name: Str, known: Snapshot) -> Bool {
  {
    if known.bytes is some(held) {
      read_file(path, name, max_bytes: held.size) != held
    } else {
      io.exists("{path}/{name}")
    }
  } catch e {
    if e.reason is not :missing | :too_large | :is_folder | :not_file {
      fail Trouble.unreadable(name)
    }

    true
  }
}
