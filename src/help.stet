// The line of keys under the wall, and the two pages that explain the game.
import extra/term_ui as ui
import extra/tui { Run, Style }
import ./ascent
import ./game { Verdict }
import ./holds { Kind }
import ./keys
import ./scene

const bold = Style { bold: true }
const term_width = 11

const common_keys: List<(Str, Str)> = [
  ("f j", "hands"),
  ("v n", "feet"),
  ("r", "rest"),
  ("Enter", "commit"),
  ("u", "rewind"),
  ("h", "hint"),
  ("?", "help"),
  ("q", "quit"),
]

// Short entries share a row, since the page just fits on the smallest terminal.
const key_rows: List<List<(Str, Str)>> = [
  [("f j", "pick the left or right hand, and again for its next hold")],
  [("v n", "pick the left or right foot, and again for its next hold")],
  [("arrows", "go through the holds in reach"), ("r", "pick a rest")],
  [("Enter", "commit the move (or Space); Esc cancels it")],
  [("u", "rewind a move or a fall (or Backspace)")],
  [("PgUp PgDn", "look up or down the wall"), ("h w q", "hint, new wall, quit")],
]

pub fn key_line() {
  ui.styled_text(
    common_keys.flat_map(((key, action)) => [
      Run { text: key, style: bold },
      Run { text: " {action}  ", style: Style { dim: true } },
    ]),
    wraps: false,
  )
}

pub table Page | title: Str {
  climbing     | "How to climb (→ for styles and the logbook, Esc closes this)"
  logbook      | "Styles and the logbook (← for how to climb, Esc closes this)"
}

const dialog_width = 76

// At that width the first page has 19 rows of text, and the dialog's border takes two more. On a
// terminal with this many rows, there's also room for a gap between its four parts.
const rows_with_gaps = 24

// Returns the page that's open after any key, or none if the key closed the help.
pub fn show(page: Page, screen_rows: Int) -> Page? {
  gap = if screen_rows >= rows_with_gaps { 1 } else { 0 }
  var open: Page? = page
  ui.dialog("help", page.title, width: :fixed(dialog_width), gap: gap, () => {
    match page {
      :climbing => climbing_page()
      :logbook => logbook_page()
    }

    if keys.is_next_pressed() { open = :logbook }
    if keys.is_previous_pressed() { open = :climbing }
    if keys.is_dismissed() or keys.is_enter_pressed() or ui.is_pressed(:char('?')) { open = none }
  })

  open
}

fn climbing_page() {
  ui.text(
    "Get both hands to the ★. Every move costs grip, and a hand with none lets go. "
      + "Small holds, poor footing and leaning out past your feet all cost more, "
      + "and one hand pays double while the other reaches."
  )
  ui.column(() => {
    verdict_row("SAFE", :safe, "holds and isn't a dead end; doesn't promise a way to the top")
    verdict_row("DEAD END", :dead_end, "holds, but every move after it is a fall")
    verdict_row(
      "FALL",
      :falls(:slipped(:left_hand)),
      "a hand or foot would slip, or a hand would give out",
    )
    entry("par", bold, "the route setter's number of moves, which can be beaten")
  })

  ui.column(() => {
    for kind in Kind.all {
      entry("{kind.glyph} {kind.name}", Style { color: scene.kind_color(kind) }, holds.advice(kind))
    }
  })

  ui.column(() => {
    for row in key_rows { key_row(row) }
  })
}

fn logbook_page() {
  ui.text(
    "An attempt begins with its first move, fall or hint. It's saved as you play, and waits for "
      + "you on its wall. Previews are free, but rewinding never restores your style."
  )
  ui.column(() => {
    for style in ascent.Style.all { entry(style.title, bold, style_meaning(style)) }
    entry("best", bold, "a style that's higher in this list wins, then fewer moves")
  })

  ui.column(() => {
    entry("s", bold, "start over from the ground, as a new attempt")
    entry("l", bold, "logbook: arrows, PgUp and PgDn choose; Enter opens a wall")
    entry("d", bold, "in the logbook, give up a project; its attempts still count")
  })
}

table style_meaning(style: ascent.Style) -> Str {
  :onsight  => "a wall's first attempt, with no fall, rewind or hint"
  :redpoint => "a later attempt, with none of those"
  :dogged   => "a fall or a rewind, but no hint"
  :aided    => "any hint, even one that you don't follow"
}

fn verdict_row(word: Str, example: Verdict, meaning: Str) {
  entry(word, Style { color: scene.verdict_color(example), bold: true }, meaning)
}

fn key_row(entries: [(Str, Str)]) {
  ui.row(gap: 3, () => {
    for at, (key, action) in entries {
      entry(key, bold, action, indent: if at == 0 { term_width } else { key.size + 2 })
    }
  })
}

fn entry(term: Str, style: Style, meaning: Str, indent: Int = term_width) {
  ui.styled_text([Run { text: term.pad_end(indent), style }, Run { text: meaning }])
}
