// The panel beside the wall: the attempt, grip, balance, and what the chosen move would do.
import extra/term_ui as ui
import extra/tui { Color, Run, Style }
import ./ascent { Ascent }
import ./body { Limb, Stance }
import ./climb { Fall, Hands }
import ./game { Game, Mishap, Preview }
import ./holds { Hold }
import ./not_logged
import ./scene
import ./trouble { Trouble }

pub const width = 31
const bar_cells = 20
const cm_per_cell = 5
const bold = Style { bold: true }
const dim = Style { dim: true }

// The attempt's number, and its style so far. At the top, `unbeaten` is the wall's best ascent, or
// none if this one is a new best.
pub type Standing =
  | logged(attempt: Int, style: ascent.Style, unbeaten: Ascent?)
  | not_logged(Trouble)

pub fn show(game: Game, standing: Standing, notice: Str) {
  preview = game.preview()
  (stance, cost) = if preview is some(shown) {
    (shown.stance, shown.cost)
  } else if game.mishap is some(mishap) {
    (mishap.stance, mishap.cost)
  } else {
    (game.climber.stance, Hands { left: 0, right: 0 })
  }

  ui.column(width: :fixed(width), gap: 1, () => {
    ui.column(() => {
      heading(game)
      attempt_row(standing)
      hand(:left_hand, stance.holds.left_hand, game.climber.grip.left, cost.left)
      hand(:right_hand, stance.holds.right_hand, game.climber.grip.right, cost.right)

      // There's no row to spare on the smallest terminal, so a name that wraps takes this gap.
      if wall_name(game).size <= width { ui.label(" ") }
      balance(stance)
    })

    ui.column(() => {
      status(game, standing, preview)
      if not notice.is_empty() { ui.label(notice, style: Style { color: :cyan }) }
    })
  })
}

fn wall_name(game: Game) -> Text { "Wall {game.route.seed}, {game.route.grade.name}" }

fn heading(game: Game) {
  ui.label("One Hold at a Time", style: bold)
  ui.text(wall_name(game), style: dim)
  holds = game.climber.stance.holds
  reached = max(holds.left_hand.at.y, holds.right_hand.at.y)
  ui.label(
    "{meters(reached)} of {meters(game.route.grade.top)} m, {game.past.size.with_noun("move", "moves")}, par {game.route.line.size}",
    style: dim,
  )
}

fn attempt_row(standing: Standing) {
  match standing {
    :logged(attempt, style, _) =>
      ui.styled_text([Run { text: "Attempt {attempt}, " }, style_run(style)])
    :not_logged(trouble) => not_logged.show_reason(trouble)
  }
}

fn style_run(style: ascent.Style) -> Run {
  Run {
    text: style.title,
    style: Style { color: if style.is_clean { :cyan } else { :magenta }, bold: true },
  }
}

fn meters(cm: Int) -> Text { "{cm / 100}.{cm % 100 / 10}" }

fn capitalized(words: Str) -> Text { words[..1].upper_ascii() + words[1..] }

fn hold_run(hold: Hold) -> Run {
  Run {
    text: "{hold.kind.glyph} {hold.kind.name}",
    style: Style { color: scene.kind_color(hold.kind) },
  }
}

// The bar is solid for grip that's kept, and shaded for what the move would take or give back.
fn hand(limb: Limb, hold: Hold, grip: Int, cost: Int) {
  ui.styled_text([Run { text: capitalized(limb.title).pad_end(11) }, hold_run(hold)])
  after = max(grip - cost, 0)
  (kept, most) = (bar_length(min(grip, after)), bar_length(max(grip, after)))
  color: Color = if after > 50 { :green } else if after > 20 { :yellow } else { :red }
  ui.styled_text([
    Run { text: "█".repeat(kept), style: Style { color } },
    Run {
      text: "▒".repeat(most - kept),
      style: Style { color: if cost > 0 { :red } else { :cyan } },
    },
    Run { text: "·".repeat(bar_cells - most), style: dim },
    Run { text: if cost == 0 { " {grip}" } else { " {grip} → {after}" }, style: bold },
  ])
}

fn bar_length(grip: Int) -> Int { (grip * bar_cells).ceil_div(climb.full_grip) }

// The gauge has the center of gravity in the middle, with the span of the feet beneath it.
fn balance(stance: Stance) {
  (left, right) = (stance.holds.left_foot, stance.holds.right_foot)
  ui.styled_text([
    Run { text: "Feet".pad_end(11) },
    hold_run(left),
    Run { text: " " },
    hold_run(right),
  ])
  style = Style { color: if stance.lean() == 0 { :green } else { :red } }
  ui.styled_text([
    Run { text: "Weight".pad_end(11) },
    Run { text: lean_words(stance.lean()), style },
  ])

  from = gauge_cell(min(left.at.x, right.at.x) - stance.hips.x)
  to = gauge_cell(max(left.at.x, right.at.x) - stance.hips.x)
  ui.styled_text(List.filled_by(width, cell => {
    if cell == width / 2 { return Run { text: "◆", style } }
    if from <= cell <= to { Run { text: "━" } } else { Run { text: "·", style: dim } }
  }))
}

// Rounds away from the middle, so that even a slight lean shows.
fn gauge_cell(cm: Int) -> Int { width / 2 + cm.sign() * cm.abs().ceil_div(cm_per_cell) }

fn lean_words(lean: Int) -> Text {
  if lean == 0 { return "over your feet" }
  "leaning {lean.abs()} cm {if lean < 0 { "left" } else { "right" }}"
}

fn status(game: Game, standing: Standing, preview: Preview?) {
  if game.mishap is some(mishap) { return explain_fall(game, mishap) }
  if game.is_won() { return topped_out(game, standing) }

  match game.choice {
    :nothing => ui.text("Pick a hand (f, j) or a foot (v, n), and get both hands to the ★.")
    :stuck(limb) =>
      ui.text("Your {limb.title} can't reach another hold. Move a different limb first.")
    :move(:rest) => ui.label("Rest and shake out")
    :move(:reach(limb, hold)) => {
      targets = game.targets()
      index = targets.find(hold) else panic("a limb is only aimed at one of its targets")
      ui.styled_text([
        Run { text: "{capitalized(limb.title)} to " },
        hold_run(hold),
        Run { text: " {index + 1}/{targets.size}", style: dim },
      ])
    }
  }

  if preview is some(shown) { verdict(shown) }
}

fn topped_out(game: Game, standing: Standing) {
  cheer = Style { color: :green, bold: true }
  var headline: List<Run> = [Run { text: "TOPPED OUT! ", style: cheer }]
  if standing is :logged(_, style, _) { headline.push(style_run(style)) }
  ui.styled_text(headline)
  ui.text("You took {game.past.size} moves, and the route setter took {game.route.line.size}.")
  match standing {
    :logged(_, _, some(best)) => ui.label("Best: {best.summary()} moves")
    :logged(_, _, none) => ui.label("New best!", style: cheer)
    :not_logged(_) => {}
  }

  ui.label("Press w for a new wall.", style: bold)
  ui.label("Press s to climb it again.", style: bold)
}

fn verdict(shown: Preview) {
  (word, detail) = match shown.verdict {
    :safe => ("SAFE", "Press Enter to commit.")
    :dead_end => ("DEAD END", "This holds, but every move after it is a fall.")
    :falls(:slipped(limb)) =>
      ("FALL", "Your {limb.title} would slip off the {kind_under(shown.stance, limb)}.")
    :falls(:fingers_gave_out(limb)) => ("FALL", "Your {limb.title} would give out.")
  }

  ui.label(word, style: Style { color: scene.verdict_color(shown.verdict), bold: true })
  ui.text(detail)
}

fn kind_under(stance: Stance, limb: Limb) -> Str { stance.holds.of(limb).kind.name }

fn explain_fall(game: Game, mishap: Mishap) {
  ui.label("YOU FELL", style: Style { color: :red, bold: true })
  ui.text(cause(mishap, game.climber.grip))
  ui.label("Press u to rewind.", style: bold)
}

fn cause(mishap: Mishap, grip: Hands) -> Text {
  lean = mishap.stance.lean()
  match mishap.fall {
    :slipped(limb) => {
      kind = mishap.stance.holds.of(limb).kind
      limit = kind.max_lean else panic("only a hold with a limit can slip")
      "Your {limb.title} slipped off the {kind.name}. You were {lean_words(lean)}, and it only takes {limit} cm."
    }
    :fingers_gave_out(limb) => {
      (needed, had) = if limb is :left_hand {
        (mishap.cost.left, grip.left)
      } else {
        (mishap.cost.right, grip.right)
      }

      leaning = if lean == 0 { "" } else { " You were {lean_words(lean)}." }
      "Your {limb.title} gave out on the {kind_under(mishap.stance, limb)}. It had {had} grip left, and the move took {needed}.{leaning}"
    }
  }
}
