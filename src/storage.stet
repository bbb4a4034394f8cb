// The logbook's folder. Each wall has a file of its own, so a move costs the same to save however
// many walls there are, and can't harm another wall's record.
import bytes
import crc
import io
import settings
import ./logbook { Entry, Logbook, WallId }

// Why nothing is being logged. A reason has to fit on one row of the panel.
pub table Trouble | reason: Str {
  no_home         | "HOME isn't set"
  in_use          | "logbook is in use"
  damaged         | "logbook is damaged"
  unreadable      | "can't read logbook"
  unwritable      | "can't write logbook"
}

const extension = ".wall"

// A relative XDG_DATA_HOME counts as unset, or each working folder would have its own logbook.
pub fn find_folder() -> Path {
  found = {
    if Env.get("XDG_DATA_HOME") is some(data_home) and data_home.path_text().starts_with("/") {
      settings.path("XDG_DATA_HOME/one-hold")
    } else {
      settings.path("HOME/.local/share/one-hold")
    }
  } catch _ {
    fail Trouble.unreadable
  }

  found else fail Trouble.no_home
}

// Keeps other copies of the program out until the lock is dropped, or this one ends in any way.
pub fn lock(folder: Path) -> io.Lock {
  io.make_folders(folder) catch _ { fail Trouble.unwritable }
  io.lock("{folder}/", wait: 0s) catch e {
    fail if e.reason is :busy { Trouble.in_use } else { Trouble.unreadable }
  }
}

// Other files are passed over, such as one that was left by a kill in the middle of a save.
pub fn load(folder: Path) -> Logbook {
  names = io.list_names(folder) catch _ { fail Trouble.unreadable }
  var entries = List<Entry>()
  for name in names {
    if name.starts_with(".") or not name.ends_with(extension) { continue }
    contents = io.read("{folder}/{name}") catch _ { fail Trouble.unreadable }
    entry = decode(contents) else fail Trouble.damaged
    if name != file_name(entry.wall) { fail Trouble.damaged }
    entries.push(entry)
  }

  Logbook.new(entries)
}

type OnlyTrying {}

// Begins a save and abandons it, so that the player is told before an ONSIGHT is at stake.
pub fn check_writable(folder: Path) {
  io.save_with("{folder}/trial", _ => fail OnlyTrying {}) catch e {
    if e is io.Error(_) { fail Trouble.unwritable }
  }
}

// The file has the old entry or the new one, even after a power cut. A signal doesn't stop the
// save, since the screen may still show the move.
pub fn save(folder: Path, entry: Entry) {
  as_cleanup(() => io.save("{folder}/{file_name(entry.wall)}", encode(entry))) catch _ {
    fail Trouble.unwritable
  }
}

pub fn file_name(wall: WallId) -> Text { "{wall.grade.name}_{wall.seed}{extension}" }

// A checksum comes first, since a changed byte could otherwise pass for a better ascent.
pub fn encode(entry: Entry) -> List<u8> {
  body = bytes.encode(entry)
  concat([crc.crc32(0, body).be_bytes(), body])
}

fn decode(contents: [u8]) -> Entry? {
  checksum = try contents.be32(0)
  body = contents[4..]
  if crc.crc32(0, body) != checksum { return none }
  entry = try bytes.try_decode<Entry>(body)
  if is_count(entry.attempts) and is_count(entry.last_played) { entry } else { none }
}

// No play could count past a Size, and counting on from there could overflow.
fn is_count(number: Int) -> Bool { number >= 1 and Size.of(number) is not none }
