// Where the logbook's folder is.
import settings
import ./trouble { Trouble }

// A relative XDG_DATA_HOME counts as unset, or each working folder would have its own logbook.
pub fn find() -> Path {
  found = {
    if Env.get("XDG_DATA_HOME") is some(data_home) and data_home.path_text().starts_with("/") {
      settings.path("XDG_DATA_HOME/one-hold")
    } else {
      settings.path("HOME/.local/share/one-hold")
    }
  } catch _ {
    fail Trouble.unreadable(none)
  }

  found else fail Trouble.no_home
}
