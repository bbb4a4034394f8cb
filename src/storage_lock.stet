// The lock that keeps a second copy of the program out of the logbook's folder.
part of storage

// Makes the folder if it's missing. The lock lasts until it's dropped, or this copy ends in any
// way.
fn lock_folder(path: Path) -> io.Lock {
  io.make_folders(path) catch e { fail blame(path, :making_folder, e) }
  io.lock("{path}/", wait: 0s) catch e { fail blame(path, :locking, e) }
}

// A lock moves with its folder, so it keeps nobody out of another that takes the same path.
fn Folder.is_in_place(self) -> Bool {
  there = file_details.metadata(@path, follow: true) catch e {
    fail blame(@path, :checking_lock, e)
  }

  there is some(found) and found.is_same_file(@locked)
}
