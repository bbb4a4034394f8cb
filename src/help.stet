// The line of keys under the wall, and the two pages that explain the game.
import extra/term_ui as ui
import extra/tui { Run, Style }
import ./ascent
import ./game { Verdict }
import ./holds { Kind }
import ./scene

const bold = Style { bold: true }
const term_width = 11

const common_keys: List<(Str, Str)> = [
  ("f j", "hands"),
  ("v n", "feet"),
  ("r", "rest"),
  ("Enter", "commit"),
  ("u", "rewind"),
  ("h", "hint"),
  ("?", "help"),
  ("q", "quit"),
]

// Short entries share a row, since the page just fits on the smallest terminal.
const key_rows: List<List<(Str, Str)>> = [
  [("f j", "pick the left or right hand, and again for its next hold")],
  [("v n", "pick the left or right foot, and again for its next hold")],
  [("arrows", "go through the holds in reach"), ("r", "pick a rest")],
  [("Enter", "commit the move (or Space); Esc cancels it")],
  [("u", "rewind a move or a fall (or Backspace)")],
  [("PgUp PgDn", "look up or down the wall"), ("h w q", "hint, new wall, quit")],
]

// The first page has 19 rows of text, and the dialog's border takes two more. On a terminal with
// this many rows, there's also room for a gap between its four parts.
pub const rows_with_gaps = 24

pub fn key_line() {
  ui.styled_text(
    common_keys.flat_map(((key, action)) => [
      Run { text: key, style: bold },
      Run { text: " {action}  ", style: Style { dim: true } },
    ]),
    wraps: false,
  )
}

pub fn climbing_page() {
  ui.text(
    "Get both hands to the ★. Every move costs grip, and a hand with none lets go. "
      + "Small holds, poor footing and leaning out past your feet all cost more, "
      + "and one hand pays double while the other reaches."
  )
  ui.column(() => {
    verdict_row("SAFE", :safe, "holds and isn't a dead end; doesn't promise a way to the top")
    verdict_row("DEAD END", :dead_end, "holds, but every move after it is a fall")
    verdict_row(
      "FALL",
      :falls(:slipped(:left_hand)),
      "a hand or foot would slip, or a hand would give out",
    )
    entry("par", bold, "the route setter's number of moves, which can be beaten")
  })

  ui.column(() => {
    for kind in Kind.all {
      entry("{kind.glyph} {kind.name}", Style { color: scene.kind_color(kind) }, holds.advice(kind))
    }
  })

  ui.column(() => {
    for keys in key_rows { key_row(keys) }
  })
}

pub fn logbook_page() {
  ui.text(
    "An attempt begins with its first move, fall or hint. It's saved as you play, and waits for "
      + "you on its wall. Previews are free, but rewinding never restores your style."
  )
  ui.column(() => {
    for style in ascent.Style.all { entry(style.title, bold, style_meaning(style)) }
    entry("best", bold, "a style that's higher in this list wins, then fewer moves")
  })

  ui.column(() => {
    entry("s", bold, "start over from the ground, as a new attempt")
    entry("l", bold, "logbook: arrows, PgUp and PgDn choose; Enter opens a wall")
    entry("d", bold, "in the logbook, give up a project; its attempts still count")
  })
}

table style_meaning(style: ascent.Style) -> Str {
  :onsight  => "a wall's first attempt, with no fall, rewind or hint"
  :redpoint => "a later attempt, with none of those"
  :dogged   => "a fall or a rewind, but no hint"
  :aided    => "any hint, even one that you don't follow"
}

fn verdict_row(word: Str, example: Verdict, meaning: Str) {
  entry(word, Style { color: scene.verdict_color(example), bold: true }, meaning)
}

fn key_row(keys: [(Str, Str)]) {
  ui.row(gap: 3, () => {
    for at, (key, action) in keys {
      entry(key, bold, action, indent: if at == 0 { term_width } else { key.size + 2 })
    }
  })
}

fn entry(term: Str, style: Style, meaning: Str, indent: Int = term_width) {
  ui.styled_text([Run { text: term.pad_end(indent), style }, Run { text: meaning }])
}
