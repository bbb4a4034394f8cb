// Keys that can be typed in more than one way.
import extra/term_ui as ui

// Under tmux the keypad's Enter arrives as a line feed, which is read as Ctrl-J.
pub fn is_enter_pressed() -> Bool {
  ui.is_pressed(:enter) or ui.is_pressed(:char('j'), mods: :ctrl)
}

// Some terminals send Backspace as byte 8, which is read as Ctrl-H.
pub fn is_backspace_pressed() -> Bool {
  ui.is_pressed(:backspace) or ui.is_pressed(:char('h'), mods: :ctrl)
}

pub fn is_next_pressed() -> Bool { ui.is_pressed(:right) or ui.is_pressed(:down) }

pub fn is_previous_pressed() -> Bool { ui.is_pressed(:left) or ui.is_pressed(:up) }

// Whether a key that closes a dialog was pressed.
pub fn is_dismissed() -> Bool { ui.is_pressed(:escape) or ui.is_pressed(:char('q')) }
