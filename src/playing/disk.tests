// The player's folder on the fake disk, and bad files to put in it.
import file_details
import io

pub const folder: Path = "/data/one-hold"

pub type BadFile = junk | empty | forbidden | folder | pipe | link_out | broken_link

pub fn BadFile.make(self, at: Path) {
  match self {
    :junk => io.save(at, "junk")
    :empty => io.save(at, "")
    :forbidden => {
      io.save(at, "junk")
      file_details.chmod(at, 0)
    }
    :folder => io.make_folders(at)
    :pipe => file_details.make_pipe(at, 0o600)
    :link_out => {
      io.save("/data/elsewhere", "junk")
      file_details.make_symlink("/data/elsewhere", at)
    }
    :broken_link => file_details.make_symlink("nowhere", at)
  }
}
