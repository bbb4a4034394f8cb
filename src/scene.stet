// Draws the wall, the climber and the move that's being previewed.
import extra/tui { Color, Frame, Style }
import ./body { Limb, Stance }
import ./camera { Camera, Sketch }
import ./game { Game, Verdict }
import ./holds { Hold, Kind, Point }
import ./pose { Pose, Spot }
import ./wall { Wall }

const rock: Color = :numbered(235)

const picked_color: Color = :numbered(51)

// Room beside the wall for the height marks.
const ruler_columns = 3

pub table kind_color(kind: Kind) -> Color {
  :top    => :numbered(220)
  :jug    => :numbered(77)
  :sloper => :numbered(141)
  :edge   => :numbered(75)
  :crimp  => :numbered(209)
  :chip   => :numbered(137)
}

pub table verdict_color(verdict: Verdict) -> Color {
  :safe     => :green
  :dead_end => :yellow
  :falls(_) => :red
}

// Only a safe move is green, and only a fall is red.
claim every verdict: Verdict {
  (verdict_color(verdict) is :green) == (verdict is :safe)
    and (verdict_color(verdict) is :red) == (verdict is :falls(_))
}

fn on_rock(color: Color) -> Style { Style { color, background: rock } }

// The camera follows the figure's shoulders, unless the player is looking at another height.
pub fn camera_for(wall: Wall, columns: Int, rows: Int, figure: Pose, looking_at: F64?) -> Camera {
  focus = looking_at else figure.root(:left_hand).y
  fitted = Camera.new(wall, columns - ruler_columns, rows, focus)
  Camera { ..fitted, left: fitted.left + ruler_columns }
}

pub fn draw(edit frame: Frame, game: Game, figure: Pose, looking_at: F64? = none) {
  wall = game.route.wall
  camera = camera_for(wall, frame.columns, frame.rows, figure, looking_at)
  draw_rock(edit frame, camera, wall)

  if game.choice is :move(:reach(limb, hold)) {
    draw_dotted(edit frame, camera, game.climber.stance.holds.of(limb).at, hold.at, picked_color)
  }

  if not game.is_over() {
    draw_plumb_line(edit frame, camera, game.preview()?.stance else game.climber.stance)
  }

  if game.mishap is not none { draw_rope(edit frame, camera, wall, figure) }
  draw_figure(edit frame, camera, figure, game.picked_limb())
  draw_holds(edit frame, camera, game)
}

fn spot(point: Point) -> Spot { Spot { x: F64(point.x), y: F64(point.y) } }

fn draw_rock(edit frame: Frame, camera: Camera, wall: Wall) {
  (right, top) = camera.cell(spot(Point { x: wall.width, y: wall.height }))
  for row in max(top, 0)..min(camera.ground, frame.rows) {
    frame.put(camera.left, row, " ".repeat(right - camera.left), on_rock(:usual))
  }

  frame.put(camera.left, camera.ground, "▀".repeat(right - camera.left), Style {
    color: :numbered(94),
  })

  for meters in 1..=wall.height / 100 {
    (_, row) = camera.cell(spot(Point { x: 0, y: 100 * meters }))
    frame.put(camera.left - ruler_columns, row, "{meters}m", Style { dim: true })
  }
}

// A dotted line from the center of gravity down to the feet, which is red if it misses them.
fn draw_plumb_line(edit frame: Frame, camera: Camera, stance: Stance) {
  lowest_foot = min(stance.holds.left_foot.at.y, stance.holds.right_foot.at.y)
  color: Color = if stance.lean() == 0 { :numbered(71) } else { :numbered(203) }
  draw_dotted(edit frame, camera, stance.hips, Point { x: stance.hips.x, y: lowest_foot }, color)
}

fn draw_dotted(edit frame: Frame, camera: Camera, from: Point, to: Point, color: Color) {
  var sketch = Sketch.new(camera)
  sketch.line(spot(from), spot(to), on_rock(color), spacing: 3)
  sketch.paint(edit frame)
}

fn draw_rope(edit frame: Frame, camera: Camera, wall: Wall, figure: Pose) {
  var sketch = Sketch.new(camera)
  harness = figure.torso()
  sketch.line(harness, Spot { x: harness.x, y: F64(wall.height) }, on_rock(:numbered(178)))
  sketch.paint(edit frame)
}

fn draw_figure(edit frame: Frame, camera: Camera, figure: Pose, picked: Limb?) {
  style = on_rock(:numbered(231))
  var sketch = Sketch.new(camera)
  for limb in Limb.all {
    limb_style = if limb == picked { on_rock(picked_color) } else { style }
    sketch.line(figure.root(limb), figure.joint(limb), limb_style)
    sketch.line(figure.joint(limb), figure.tip(limb), limb_style)
  }

  sketch.line(figure.root(:left_hand), figure.root(:right_hand), style)
  sketch.line(figure.root(:left_foot), figure.root(:right_foot), style)
  sketch.line(figure.torso(), figure.torso(up: 58), style)
  sketch.ring(figure.torso(up: 68), 9.0, style)
  sketch.paint(edit frame)
}

// Holds in use are filled in, those that the picked limb can reach are underlined, and its aim is
// in brackets. The hold that caused a fall is between exclamation marks.
fn draw_holds(edit frame: Frame, camera: Camera, game: Game) {
  targets = game.targets()
  for hold in game.route.wall.holds {
    (column, row) = camera.cell(spot(hold.at))
    is_held = Limb.all.any(limb => game.climber.stance.holds.of(limb) == hold)
    is_target = targets.has(hold)
    style = Style {
      color: kind_color(hold.kind),
      background: if is_target { :numbered(23) } else { rock },
      bold: true,
      underline: is_target,
      reverse: is_held and game.mishap is none,
    }

    frame.put(column, row, hold.kind.glyph, style)
  }

  if game.choice is :move(:reach(_, hold)) and game.preview() is some(shown) {
    enclose(edit frame, camera, hold, "[", "]", verdict_color(shown.verdict))
  }

  if game.mishap is some(mishap) {
    enclose(edit frame, camera, mishap.stance.holds.of(mishap.fall.limb()), "!", "!", :red)
  }
}

fn enclose(edit frame: Frame, camera: Camera, hold: Hold, before: Str, after: Str, color: Color) {
  (column, row) = camera.cell(spot(hold.at))
  style = Style { ..on_rock(color), bold: true }
  frame.put(column - 1, row, before, style)
  frame.put(column + 1, row, after, style)
}
