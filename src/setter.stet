// Sets routes: scatters holds along a winding path, and keeps the first wall that's both climbable
// and hard enough for its grade.
import random { Rng }
import ./body { Limbs }
import ./climb { Climber, Move }
import ./finder
import ./holds { Hold, Kind, Point }
import ./wall { Wall }

// - `top` is the height of the top hold, and `rest_gap` is how far it is between jugs, in cm.
// - `sway` is how far sideways the path can go for every 100 cm that it rises.
// - `crimps` and `slopers` are percentages of the small hand holds.
// - `spare` says how much grip the finder can keep in hand all the way up: more than the first
//   number, but not more than the second.
pub table Grade | top: Int | rest_gap: Int | sway: Int | crimps: Int | slopers: Int
    | spare: (Int, Int) {
  easy     | 500 | 110 | 70  | 15 | 10 | (55, 80)
  moderate | 600 | 170 | 100 | 30 | 15 | (35, 60)
  hard     | 700 | 210 | 130 | 40 | 20 | (20, 45)
  severe   | 800 | 240 | 150 | 50 | 20 | (10, 30)
  extreme  | 900 | 270 | 160 | 55 | 25 | (0, 20)
}

// The seed and the grade decide everything else. `line` is the setter's own way up.
pub type Route {
  pub readonly seed: Int,
  pub readonly grade: Grade,
  pub readonly wall: Wall,
  pub readonly line: List<Move>,
}
  // Every route can be climbed under the player's rules.
  claim @wall.is_climbed_by(@line)
  // It starts on its own holds, and has one top hold.
  claim @wall.bears(@wall.start) and @wall.has_one_top()

// Returns none unless the wall is well set and the line climbs it.
pub fn Route.checked(seed: Int, grade: Grade, take wall: Wall, take line: List<Move>) -> Route? {
  if not wall.is_well_set() or not wall.is_climbed_by(line) { return none }
  Route { seed, grade, wall, line }
}

const width = 440
const margin = 20
const start_height = 160

// How far below the hands the feet usually are.
const foot_lag = 125

// Seeds are kept short, so that a wall is easy to note down and come back to.
pub fn random_seed() -> Int { Random.below(1_000_000) }

// Most walls are thrown away. There's no limit on the tries, since a fresh one always has a fair
// chance, even in the hardest grade.
pub fn set_route(seed: Int, grade: Grade) -> Route {
  var rng = random.stream(seed, Int(grade))
  (least, most) = grade.spare
  loop {
    wall = scatter(edit rng, grade)
    start = Climber.new(wall.start)
    line = finder.find_line(wall, start, reserve: least) else continue
    if finder.find_line(wall, start, reserve: most) is not none { continue }
    return Route.checked(seed, grade, wall, line)
      else panic("a wall is well set, and the finder's line climbs it")
  }
}

fn scatter(edit rng: Rng, grade: Grade) -> Wall {
  path = winding_path(edit rng, grade)
  (first, last) = (path[0], path[path.size - 1])
  start = Limbs {
    left_hand: Hold { at: Point { x: first.x - 30, y: first.y }, kind: :jug },
    right_hand: Hold { at: Point { x: first.x + 30, y: first.y }, kind: :jug },
    left_foot: Hold { at: Point { x: first.x - 20, y: 20 }, kind: :chip },
    right_foot: Hold { at: Point { x: first.x + 20, y: 20 }, kind: :chip },
  }

  var holds: List<Hold> = [
    start.left_hand,
    start.right_hand,
    start.left_foot,
    start.right_foot,
    Hold { at: last, kind: :top },
  ]

  var last_rest = first.y
  for index, at in path {
    side = if index % 2 == 0 { -1 } else { 1 }
    hand_at = jitter(edit rng, Point { x: at.x + 25 * side, y: at.y }, 20)
    is_rest_due = at.y - last_rest >= grade.rest_gap and at.y < grade.top - 80
    kind = if is_rest_due { Kind.jug } else { small_kind(edit rng, grade) }
    if place(edit holds, Hold { at: hand_at, kind }, grade) and is_rest_due { last_rest = at.y }

    foot_at = jitter(edit rng, Point { x: at.x - 10 * side, y: at.y - foot_lag }, 30)
    if rng.chance(0.6) {
      _ = place(edit holds, Hold { at: foot_at, kind: :chip }, grade)
    }
  }

  // Stray holds make for false trails, and sometimes for a shortcut.
  for _ in 0..grade.top / 14 {
    at = Point { x: rng.below(width), y: rng.below(grade.top) }
    kind = if rng.chance(0.3) { Kind.chip } else { small_kind(edit rng, grade) }
    _ = place(edit holds, Hold { at, kind }, grade)
  }

  stance = body.settle(start) else panic("every wall starts with the same upright stance")
  Wall { width, height: grade.top + 40, holds, start: stance }
}

// Points about a hand's move apart, from the starting holds to the top, that zigzag across the
// wall.
fn winding_path(edit rng: Rng, grade: Grade) -> List<Point> {
  var at = Point { x: rng.between(100, width - 100), y: start_height }
  var path: List<Point> = [at], direction = if rng.chance(0.5) { -1 } else { 1 }
  while at.y < grade.top {
    slope = rng.between(grade.sway / 3, grade.sway)
    rise = 2800 / (100 * 100 + slope * slope).isqrt()
    run = direction * rise * slope / 100
    for _ in 0..rng.between(4, 9) {
      if at.y == grade.top or not (3 * margin <= at.x + run <= width - 3 * margin) { break }
      at = Point { x: at.x + run, y: min(at.y + rise, grade.top) }
      path.push(at)
    }

    direction = -direction
  }

  path
}

fn jitter(edit rng: Rng, at: Point, most: Int) -> Point {
  Point { x: at.x + rng.between(-most, most), y: at.y + rng.between(-most, most) }
}

fn small_kind(edit rng: Rng, grade: Grade) -> Kind {
  roll = rng.below(100)
  if roll < grade.crimps {
    :crimp
  } else if roll < grade.crimps + grade.slopers {
    :sloper
  } else {
    :edge
  }
}

// Adds the hold, unless it's off the wall or too near another to be drawn apart from it.
fn place(edit holds: List<Hold>, hold: Hold, grade: Grade) -> Bool {
  at = hold.at
  is_on_wall = margin <= at.x <= width - margin and margin <= at.y <= grade.top - margin
  is_crowded = holds.any(other => (other.at.x - at.x).abs() < 25 and (other.at.y - at.y).abs() < 20)
  if is_crowded or not is_on_wall { return false }
  holds.push(hold)
  true
}
