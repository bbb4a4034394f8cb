// The climber's body: how long the limbs are, and where the hips settle between four holds.
//
// The torso is rigid and upright, and the center of gravity is at the hips.
import ./holds { Hold, Point }

// `root_x` and `root_y` lead from the hips to the limb's shoulder or hip joint. All are in cm.
pub table Limb | title: Str   | is_hand: Bool | length: Int | root_x: Int | root_y: Int {
  left_hand    | "left hand"  | true          | 65          | -15         | 50
  right_hand   | "right hand" | true          | 65          | 15          | 50
  left_foot    | "left foot"  | false         | 85          | -10         | 0
  right_foot   | "right foot" | false         | 85          | 10          | 0
}

// One value for each limb.
pub data Limbs<T> { left_hand: T, right_hand: T, left_foot: T, right_foot: T }

pub fn Limbs.of<T: Copy>(self, limb: Limb) -> T {
  match limb {
    :left_hand => @left_hand
    :right_hand => @right_hand
    :left_foot => @left_foot
    :right_foot => @right_foot
  }
}

pub fn Limbs.replacing<T: Copy>(self, limb: Limb, take value: T) -> Limbs<T> {
  match limb {
    :left_hand => Limbs { ..self, left_hand: value }
    :right_hand => Limbs { ..self, right_hand: value }
    :left_foot => Limbs { ..self, left_foot: value }
    :right_foot => Limbs { ..self, right_foot: value }
  }
}

// Each limb has a place of its own, so moving one leaves the others alone.
pub proof fn limbs_are_separate(holds: Limbs<Hold>, moved: Limb, hold: Hold, limb: Limb) {
  claim holds.of(:left_hand) == holds.left_hand and holds.of(:right_hand) == holds.right_hand
  claim holds.of(:left_foot) == holds.left_foot and holds.of(:right_foot) == holds.right_foot
  claim holds.replacing(moved, hold).of(limb) == if limb == moved { hold } else { holds.of(limb) }
}

// The hips settle on a grid with this spacing.
const hip_step = 5

// A knee doesn't fold far enough to bring a foot closer than this below the hips.
const min_foot_drop = 25

// Given the choice, the climber stands this far above the middle of the feet.
const easy_height = 65

// How far a left hand or foot can cross past the right one.
const max_crossing = 20

pub spec fn is_within(dx: Int, dy: Int, length: Int) -> Bool {
  claim if result and length >= 0 { -length <= dx <= length and -length <= dy <= length }

  dx * dx + dy * dy <= length * length
}

pub spec fn is_unstretched(limb: Limb, hips: Point, tip: Point) -> Bool {
  is_within(tip.x - hips.x - limb.root_x, tip.y - hips.y - limb.root_y, limb.length)
}

spec fn is_upright(hips: Point, holds: Limbs<Hold>) -> Bool {
  max(holds.left_foot.at.y, holds.right_foot.at.y) + 25 <= hips.y
    and hips.y <= min(holds.left_hand.at.y, holds.right_hand.at.y)
}

spec fn is_untangled(left: Hold, right: Hold) -> Bool {
  (left != right or left.kind.is_big) and left.at.x <= right.at.x + 20
}

spec fn can_use(holds: Limbs<Hold>) -> Bool {
  holds.left_hand.kind is not :chip
    and holds.right_hand.kind is not :chip
    and is_untangled(holds.left_hand, holds.right_hand)
    and is_untangled(holds.left_foot, holds.right_foot)
}

spec fn fits(hips: Point, holds: Limbs<Hold>) -> Bool {
  hips.x % hip_step == 0
    and hips.y % hip_step == 0
    and is_upright(hips, holds)
    and is_unstretched(:left_hand, hips, holds.left_hand.at)
    and is_unstretched(:right_hand, hips, holds.right_hand.at)
    and is_unstretched(:left_foot, hips, holds.left_foot.at)
    and is_unstretched(:right_foot, hips, holds.right_foot.at)
}

pub type Stance { pub readonly holds: Limbs<Hold>, pub readonly hips: Point }
  // No limb is stretched past its length.
  claim is_unstretched(:left_hand, @hips, @holds.left_hand.at)
  claim is_unstretched(:right_hand, @hips, @holds.right_hand.at)
  claim is_unstretched(:left_foot, @hips, @holds.left_foot.at)
  claim is_unstretched(:right_foot, @hips, @holds.right_foot.at)
  // The hands are on holds that hands can use.
  claim @holds.left_hand.kind.strain is not none and @holds.right_hand.kind.strain is not none
  // The hips are well above both feet and no higher than either hand, so a hand and a foot never
  // share a hold.
  claim is_upright(@hips, @holds)
  // Only a big hold has two limbs on it, and a left limb is never far past the right one.
  claim is_untangled(@holds.left_hand, @holds.right_hand)
  claim is_untangled(@holds.left_foot, @holds.right_foot)

// Places the body on these holds, as near their middle as all four limbs allow. Returns none if
// no body fits them.
pub fn settle(holds: Limbs<Hold>) -> Stance? {
  claim if result is some(stance) { stance.holds == holds }

  // Holds are only refused if they can't be used together, or the hips fit nowhere on the grid.
  claim if result is none and can_use(holds) {
    every hips: Point { not fits(hips, holds) }
  }

  if not are_usable(holds) { return none }
  hips = try best_hips(holds)
  Stance { holds, hips }
}

// How far the center of gravity is outside the feet: negative to the left, positive to the right.
pub fn Stance.lean(self) -> Int {
  claim (result == 0)
    == (@holds.left_foot.at.x <= @hips.x <= @holds.right_foot.at.x
      or @holds.right_foot.at.x <= @hips.x <= @holds.left_foot.at.x)

  // Outside the feet, it's measured from the nearer one.
  spec past_left = @hips.x - @holds.left_foot.at.x
  spec past_right = @hips.x - @holds.right_foot.at.x
  claim if past_left > 0 and past_right > 0 { result == min(past_left, past_right) }
  claim if past_left < 0 and past_right < 0 { result == max(past_left, past_right) }

  (a, b) = (@holds.left_foot.at.x, @holds.right_foot.at.x)
  @hips.x - @hips.x.clamp(min(a, b), max(a, b))
}

fn are_usable(holds: Limbs<Hold>) -> Bool {
  holds.left_hand.kind.strain is not none
    and holds.right_hand.kind.strain is not none
    and can_pair(holds.left_hand, holds.right_hand)
    and can_pair(holds.left_foot, holds.right_foot)
}

fn can_pair(left: Hold, right: Hold) -> Bool {
  if left == right { left.kind.is_big } else { left.at.x - right.at.x <= max_crossing }
}

fn reaches(limb: Limb, hips: Point, tip: Point) -> Bool {
  claim result == is_unstretched(limb, hips, tip)

  (dx, dy) = (tip.x - hips.x - limb.root_x, tip.y - hips.y - limb.root_y)
  dx * dx + dy * dy <= limb.length * limb.length
}

fn reaches_all(hips: Point, holds: Limbs<Hold>) -> Bool {
  reaches(:left_hand, hips, holds.left_hand.at)
    and reaches(:right_hand, hips, holds.right_hand.at)
    and reaches(:left_foot, hips, holds.left_foot.at)
    and reaches(:right_foot, hips, holds.right_foot.at)
}

spec fn is_between(low: Point, point: Point, high: Point) -> Bool {
  low.x <= point.x <= high.x and low.y <= point.y <= high.y
}

// The corners of a box that has every possible place for the hips. They stay above the feet and no
// higher than the hands.
fn hip_bounds(holds: Limbs<Hold>) -> (Point, Point) {
  claim every hips: Point {
    if fits(hips, holds) { is_between(result.0, hips, result.1) }
  }

  claim result.0.y >= max(holds.left_foot.at.y, holds.right_foot.at.y) + min_foot_drop
  claim result.1.y <= min(holds.left_hand.at.y, holds.right_hand.at.y)

  var low = Point {
    x: Int.min_value(),
    y: max(holds.left_foot.at.y, holds.right_foot.at.y) + min_foot_drop,
  }

  var high = Point { x: Int.max_value(), y: min(holds.left_hand.at.y, holds.right_hand.at.y) }
  for limb in Limb.all {
    tip = holds.of(limb).at
    (x, y) = (tip.x - limb.root_x, tip.y - limb.root_y)
    low = Point { x: max(low.x, x - limb.length), y: max(low.y, y - limb.length) }
    high = Point { x: min(high.x, x + limb.length), y: min(high.y, y + limb.length) }
  }

  (low, high)
}

// The body hangs in the middle of its four holds, so hands that are off to one side pull it away
// from the feet. Its height only matters after that.
fn awkwardness(hips: Point, holds: Limbs<Hold>) -> (Int, Int) {
  (left, right) = (holds.left_foot.at, holds.right_foot.at)
  sideways = 4 * hips.x - left.x - right.x - holds.left_hand.at.x - holds.right_hand.at.x
  (sideways.abs(), (2 * (hips.y - easy_height) - left.y - right.y).abs())
}

fn best_hips(holds: Limbs<Hold>) -> Point? {
  claim if result is some(hips) { reaches_all(hips, holds) and is_upright(hips, holds) }
  claim if result is none {
    every hips: Point { not fits(hips, holds) }
  }

  (low, high) = hip_bounds(holds)
  var best: Point? = none
  for row in low.y.ceil_div(hip_step)..=high.y.floor_div(hip_step) {
    invariant if best is none {
      every tried: Point {
        if fits(tried, holds) { tried.y >= row * hip_step }
      }
    }

    for column in low.x.ceil_div(hip_step)..=high.x.floor_div(hip_step) {
      invariant if best is none {
        every tried: Point {
          if fits(tried, holds) and tried.y == row * hip_step { tried.x >= column * hip_step }
        }
      }

      hips = Point { x: column * hip_step, y: row * hip_step }
      if not reaches_all(hips, holds) { continue }
      if best is some(other) and awkwardness(other, holds) <= awkwardness(hips, holds) { continue }
      best = hips
    }
  }

  best
}
