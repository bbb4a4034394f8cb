import extra/tui { Frame }
import ./fixtures { hold, upright }

fn leaning_mishap(fall: Fall) -> Mishap {
  holds = upright(feet: :chip)
    .replacing(:left_hand, hold(140, 160, :crimp))
    .replacing(:right_hand, hold(220, 140, :edge))
  Mishap {
    stance: body.settle(holds) else panic("it fits"),
    cost: Hands { left: 36, right: 10 },
    fall,
  }
}

test "a fall names the limb, the hold and the numbers that caused it" {
  grip = Hands { left: 30, right: 7 }
  expect cause(leaning_mishap(:fingers_gave_out(:left_hand)), grip)
    == "Your left hand gave out on the crimp. It had 30 grip left, and the move took 36. You were leaning 25 cm right."
  expect cause(leaning_mishap(:fingers_gave_out(:right_hand)), grip)
    .starts_with("Your right hand gave out on the edge. It had 7 grip left, and the move took 10.")
  expect cause(leaning_mishap(:slipped(:left_foot)), grip)
    == "Your left foot slipped off the chip. You were leaning 25 cm right, and it only takes 24 cm."
}

// The panel, with as much room as the smallest terminal gives it.
fn rendered(game: Game, notice: Str = "") -> Frame {
  var session = ui.Session.new((width, 20))
  standing = Standing.logged(1, :aided, none)
  session.render((edit provider) => with ui.View = edit provider { show(game, standing, notice) })
}

fn lines(frame: Frame, from: Int, to: Int) -> List<Text> {
  frame.text().lines()[from..to].map(line => "{line.trim_end()}")
}

fn committed(take game: Game) -> Game {
  game.commit()
  game
}

fn named(hold: Hold) -> Text { "{hold.kind.glyph} {hold.kind.name}" }

// A plain model of the lines about balance. Each cell of the gauge has the next 5 cm from the hips.
fn balance_lines(stance: Stance) -> List<Text> {
  (left, right) = (stance.holds.left_foot, stance.holds.right_foot)
  (low, high) =
    (min(left.at.x, right.at.x) - stance.hips.x, max(left.at.x, right.at.x) - stance.hips.x)
  weight: Text = if low > 0 {
    "leaning {low} cm left"
  } else if high < 0 {
    "leaning {-high} cm right"
  } else {
    "over your feet"
  }

  var gauge = ""
  for cm in -75..0 by 5 {
    gauge.add(if low <= cm + 4 and cm <= high { "━" } else { "·" })
  }

  gauge.add("◆")
  for cm in 1..=75 by 5 {
    gauge.add(if low <= cm + 4 and cm <= high { "━" } else { "·" })
  }

  ["Feet       {named(left)} {named(right)}", "Weight     {weight}", gauge]
}

// A plain model of a grip bar, with a cell for each 5 grip.
fn bar(before: Int, after: Int) -> Text {
  var cells = ""
  for grip in 0..100 by 5 {
    cells.add(
      if grip < min(before, after) { "█" } else if grip < max(before, after) { "▒" } else { "·" }
    )
  }

  if before == after { "{cells} {before}" } else { "{cells} {before} → {after}" }
}

// The solid part warns of the grip that's left afterward, and the shaded part is red for a loss.
fn expect_bar_colors(frame: Frame, row: Int, before: Int, after: Int) {
  warning: Color = if after <= 20 { :red } else if after <= 50 { :yellow } else { :green }
  if color_of(frame, row, "█") is some(color) { expect color == warning }
  if color_of(frame, row, "▒") is some(color) { expect (color is :red) == (after < before) }
}

fn expect_to_show(frame: Frame, stance: Stance, before: Hands, after: Hands) {
  expect lines(frame, 4, 8) == [
    "Left hand  {named(stance.holds.left_hand)}",
    bar(before.left, after.left),
    "Right hand {named(stance.holds.right_hand)}",
    bar(before.right, after.right),
  ]

  expect_bar_colors(frame, 5, before.left, after.left)
  expect_bar_colors(frame, 7, before.right, after.right)
  expect lines(frame, 9, 12) == balance_lines(stance)
  color: Color = if frame.text().contains("over your feet") { :green } else { :red }
  expect frame.runs()[10].last()?.style.color == color and color_of(frame, 11, "◆") == color
}

fn color_of(frame: Frame, row: Int, text: Str) -> Color? {
  frame.runs()[row].first_where(run => run.text.contains(text))?.style.color
}

test "the holds, grip and balance in a preview are those that the move ends with" {
  set_time_limit(120s)
  for game in fixtures.previews() {
    (next, grip) = (committed(game), game.climber.grip)
    if next.mishap is some(mishap) {
      left = Hands {
        left: max(grip.left - mishap.cost.left, 0),
        right: max(grip.right - mishap.cost.right, 0),
      }

      expect_to_show(rendered(game), mishap.stance, grip, left)
      expect_to_show(rendered(next), mishap.stance, grip, left)
    } else {
      expect_to_show(rendered(game), next.climber.stance, grip, next.climber.grip)
      expect_to_show(rendered(next), next.climber.stance, next.climber.grip, next.climber.grip)
    }
  }
}

// The words from this row down, with their line breaks taken out.
fn prose(frame: Frame, row: Int) -> Text {
  frame.text().lines()[row..].join(" ").words().list().join(" ")
}

test "a verdict's words and color say what then happens" {
  set_time_limit(120s)
  for game in fixtures.previews() {
    (frame, next) = (rendered(game), committed(game))
    (words, color): (Text, Color) = if next.mishap is some(mishap) {
      kind = mishap.stance.holds.of(mishap.fall.limb()).kind
      match mishap.fall {
        :slipped(limb) => ("FALL Your {limb.title} would slip off the {kind.name}.", :red)
        :fingers_gave_out(limb) => ("FALL Your {limb.title} would give out.", :red)
      }
    } else if next.is_won() or not next.route.wall.moves_that_hold(next.climber).is_empty() {
      ("SAFE Press Enter to commit.", :green)
    } else {
      ("DEAD END This holds, but every move after it is a fall.", :yellow)
    }

    action: Text = if game.choice is :move(:reach(limb, to)) {
      "{limb.title} to {named(to)} "
    } else {
      "rest"
    }

    expect prose(frame, 13).lower_ascii().starts_with(action)
    expect prose(frame, 14) == words and color_of(frame, 14, words[..4]) == color
  }
}

test "every fall is explained in full, even with a hint under it on the smallest terminal" {
  for game in fixtures.previews() {
    fallen = committed(game)
    mishap = fallen.mishap else continue
    (limb, why) = (mishap.fall.limb(), cause(mishap, game.climber.grip))
    expect why.starts_with("Your {limb.title} ")
      and why.contains(mishap.stance.holds.of(limb).kind.name)
    frame = rendered(fallen, "Hint: rewind 10 moves.")
    expect prose(frame, 13) == "YOU FELL {why} Press u to rewind. Hint: rewind 10 moves."
    expect color_of(frame, 13, "YOU FELL") == :red
  }
}

test "the heading has the wall, the higher hand's height, the moves made and par" {
  var game = Game.new(fixtures.short_route())
  expect lines(rendered(game), 1, 3) == ["Wall 0, easy", "1.6 of 5.0 m, 0 moves, par 2"]

  // A move that's only previewed doesn't count.
  game.pick(each(Limb.left_hand, :right_hand))
  expect lines(rendered(game), 2, 3) == ["1.6 of 5.0 m, 0 moves, par 2"]
  expect lines(rendered(committed(game)), 2, 3) == ["2.1 of 5.0 m, 1 move, par 2"]
}

test "each reason for not logging fits on the attempt's row" (trouble: Trouble) {
  game = Game.new(fixtures.short_route())
  var session = ui.Session.new((width, 20))
  frame = session.render((edit provider) => with ui.View = edit provider {
    show(game, :not_logged(trouble), "")
  })

  expect lines(frame, 3, 4) == ["Not logged: {not_logged.reason(trouble)}"]
}
