// The file that holds one wall's entry: its name and its bytes. This module never touches the disk.
import bytes
import crc
import ./logbook { Entry, WallId }

const extension = ".wall"

pub fn name(wall: WallId) -> Text { "{wall.grade.name}_{wall.seed}{extension}" }

// Whether a file of this name has to hold a wall's entry. Any other is passed over, such as one
// that was left by a kill in the middle of a save.
pub fn is_in_logbook(file: Str) -> Bool { file.ends_with(extension) and not file.starts_with(".") }

// A checksum comes first, since a changed byte could otherwise pass for a better ascent.
pub fn encode(entry: Entry) -> List<u8> {
  body = bytes.encode(entry)
  concat([crc.crc32(0, body).be_bytes(), body])
}

// Returns none if the contents are damaged.
pub fn decode(contents: [u8]) -> Entry? {
  checksum = try contents.be32(0)
  body = contents[4..]
  if crc.crc32(0, body) != checksum { return none }
  entry = try bytes.try_decode<Entry>(body)
  if is_count(entry.attempts) and is_count(entry.last_played) { entry } else { none }
}

// No play could count past a Size, and counting on from there could overflow.
fn is_count(number: Int) -> Bool { number >= 1 and Size.of(number) is not none }
