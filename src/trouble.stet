// Why nothing is being logged. not_logged.stet has what the player is told.

// If one file is the cause, `file` is its name.
pub type Trouble =
  | no_home
  | in_use
  | damaged(file: Text)
  | unreadable(file: Text?)
  | unwritable(file: Text?)
  | changed(file: Text?)

pub fn Trouble.file(self) -> Text? {
  match self {
    :no_home | :in_use => none
    :damaged(file) => file
    :unreadable(file) | :unwritable(file) | :changed(file) => file
  }
}
