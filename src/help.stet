// The line of keys under the wall, and the page that explains the game.
import extra/term_ui as ui
import extra/tui { Run, Style }
import ./holds { Kind }
import ./scene

const common_keys: List<(Str, Str)> = [
  ("f j", "hands"),
  ("v n", "feet"),
  ("r", "rest"),
  ("Enter", "commit"),
  ("u", "rewind"),
  ("h", "hint"),
  ("?", "help"),
  ("q", "quit"),
]

const all_keys: List<(Str, Str)> = [
  ("f j", "pick the left or right hand, and again for its next hold"),
  ("v n", "pick the left or right foot, and again for its next hold"),
  ("arrows", "go through the holds in reach"),
  ("r", "pick a rest"),
  ("Enter", "commit the move (or Space); Esc cancels it"),
  ("u", "rewind a move or a fall (or Backspace)"),
  ("PgUp PgDn", "look up or down the wall"),
  ("h w q", "hint, new wall, quit"),
]

pub fn key_line() {
  ui.styled_text(
    common_keys.flat_map(((key, action)) => [
      Run { text: key, style: Style { bold: true } },
      Run { text: " {action}  ", style: Style { dim: true } },
    ]),
    wraps: false,
  )
}

pub fn page() {
  ui.text(
    "Get both hands to the ★. Every move costs grip, and a hand with none lets go. "
      + "Small holds, poor footing and leaning out past your feet all cost more, "
      + "and one hand pays double while the other reaches."
  )
  ui.column(() => {
    for kind in Kind.all {
      entry("{kind.glyph} {kind.name}", Style { color: scene.kind_color(kind) }, holds.advice(kind))
    }
  })

  ui.column(() => {
    for (key, action) in all_keys { entry(key, Style { bold: true }, action) }
  })
}

fn entry(term: Str, style: Style, meaning: Str) {
  ui.styled_text([Run { text: term.pad_end(11), style }, Run { text: meaning }])
}
