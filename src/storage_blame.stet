// Works out what an error from the disk means for the logbook, and which file is to blame, if any.
part of storage

// What storage was doing when it met the error. The first four are about the whole folder.
type Step =
  | making_folder
  | locking
  | checking_lock
  | reading_folder
  | loading(file: Text)
  | comparing(file: Text)
  | trying(file: Text)
  | saving(file: Text)

fn blame(path: Path, step: Step, error: io.Error) -> Trouble {
  match step {
    :making_folder => :unwritable(if is_taken_by_a_file(path) { "one-hold" } else { none })
    :locking => if error.reason is :busy { :in_use } else { :unreadable(none) }
    :checking_lock => :unwritable(none)
    :reading_folder => :unreadable(none)
    :comparing(file) if shows_a_change(error) => :changed(file)
    :loading(file) | :comparing(file) => :unreadable(file)
    :saving(file) if error.reason is :changed => :changed(file)
    :trying(file) | :saving(file) =>
      :unwritable(if is_in_the_way(path, file, error) { file } else { none })
  }
}

fn is_taken_by_a_file(path: Path) -> Bool {
  there = io.stat_no_follow(path) catch _ { none }
  there is some(stat) and stat.kind is not :folder
}

// The file is gone, or is no longer a plain file, or has grown. A comparison reads only as many
// bytes as the file had, so `too_large` means that it now has more.
fn shows_a_change(error: io.Error) -> Bool {
  error.reason is :missing | :is_folder | :not_file | :too_large
}

// A read-only file and a read-only folder refuse a save with the same error. To tell them apart,
// this tries another name in that folder, with ".other" added so that it's no wall's.
fn is_in_the_way(path: Path, file: Str, error: io.Error) -> Bool {
  if error.reason is not :denied | :is_folder | :not_file { return false }
  try_saving(path, "{file}.other") catch _ { return false }
  true
}
