// The logbook's folder. Each wall has a file of its own, so a move costs the same to save however
// many walls there are, and can't harm another wall's record.
import file_changes { Snapshot }
import file_details
import io
import system
import unix { Metadata }
import ./logbook { Entry, Logbook, WallId }
import ./trouble { Trouble }
import ./wall_file

part storage_blame, storage_lock

// `locked` identifies the folder that this run locked. While the lock keeps that open, no new
// folder can be given its identity.
//
// `known` is what each wall's file held when this run read it or last saved it. An entry that's
// encoded again won't do, since an older version wrote other bytes for it. It's frozen because it's
// copied for each key that's pressed.
pub type Folder { path: Path, locked: Metadata, known: Frozen<Map<WallId, Frozen<Snapshot>>> }

// Hold the lock for as long as the folder is used. It's taken first, so that no other copy can save
// while this one reads.
pub fn open(path: Path) -> (Logbook, Folder, io.Lock) {
  lock = lock_folder(path)
  (book, folder) = load(path, lock)
  check_writable(path)
  (book, folder, lock)
}

fn load(path: Path, lock: io.Lock) -> (Logbook, Folder) {
  locked = file_details.metadata_of(lock.file) catch e { fail blame(path, :reading_folder, e) }
  names = io.list_names(path) catch e { fail blame(path, :reading_folder, e) }
  var entries = List<Entry>(), known = Map<WallId, Frozen<Snapshot>>()
  for name in names {
    if not wall_file.is_in_logbook(name) { continue }
    contents = read_file(path, name) catch e { fail blame(path, :loading(name), e) }
    entry = wall_file.decode(contents) else fail Trouble.damaged(name)
    if name != wall_file.name(entry.wall) { fail Trouble.damaged(name) }
    known[entry.wall] = Frozen.of(Snapshot { bytes: contents })
    entries.push(entry)
  }

  (Logbook.new(entries), Folder { path, locked, known: Frozen.of(known) })
}

// Unlike io.read, this doesn't wait forever on a named pipe.
fn read_file(path: Path, name: Str, max_bytes: Int = system.no_limit) -> List<u8> {
  file_details.open_regular_file("{path}/{name}").read_all(max_bytes)
}

// The trial is abandoned, so no file of this name is ever made. Any name would do that isn't a
// wall's, since one wall's read-only file mustn't stop the logging of the others.
const trial_name = "trial"

// This lets the player be told before an ONSIGHT is at stake.
fn check_writable(path: Path) {
  try_saving(path, trial_name) catch e { fail blame(path, :trying(trial_name), e) }
}

type OnlyTrying {}

// Begins a save and abandons it.
fn try_saving(path: Path, name: Str) {
  io.save_with("{path}/{name}", _ => fail OnlyTrying {}) catch OnlyTrying(_) {}
}

// The file has the old entry or the new one, even after a power cut. A signal doesn't stop the
// save, since the screen may still show the move.
pub fn Folder.save(edit self, entry: Entry) {
  (name, contents) = (wall_file.name(entry.wall), wall_file.encode(entry))
  known = @known.get(entry.wall) else Frozen.of(Snapshot { bytes: none })
  as_cleanup(() => {
    if not @is_in_place() { fail Trouble.changed(none) }

    // The save compares the file again, but it can't tell a link or a folder from other faults.
    is_known = @has_same_file(name, known) catch e { fail blame(@path, :comparing(name), e) }
    if not is_known { fail Trouble.changed(name) }
    known.replace_if_unchanged("{@path}/{name}", contents) catch e {
      fail blame(@path, :saving(name), e)
    }
  })

  @known.edit_value(files => files[entry.wall] = Frozen.of(Snapshot { bytes: contents }))
}

// It reads no further than the known bytes go, so a huge file can't hold up a key.
fn Folder.has_same_file(self, name: Str, known: Snapshot) -> Bool {
  held = known.bytes else return not io.exists("{@path}/{name}")
  read_file(@path, name, max_bytes: held.size) == held
}
