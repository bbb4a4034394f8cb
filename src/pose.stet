// The stick figure at one moment: on its holds, partway between two stances, or falling.
import ./body { Limb, Limbs, Stance, is_within }
import ./holds { Point }

// A move is drawn in this many steps. A pose is measured in that fraction of a cm, so that every
// step is exact and no rounding can stretch a limb.
pub const steps = 8
pub type Step = Int where 0 <= it <= steps

// A place to draw, in cm.
pub data Spot { x: F64, y: F64 }

spec fn fits(limb: Limb, hips: Point, tip: Point) -> Bool {
  is_within(
    tip.x - hips.x - limb.root_x * steps,
    tip.y - hips.y - limb.root_y * steps,
    limb.length * steps,
  )
}

pub type Pose { hips: Point, tips: Limbs<Point> }
  // No limb is stretched past its length in any picture.
  claim fits(:left_hand, @hips, @tips.left_hand)
  claim fits(:right_hand, @hips, @tips.right_hand)
  claim fits(:left_foot, @hips, @tips.left_foot)
  claim fits(:right_foot, @hips, @tips.right_foot)

// Whether the hips, hands and feet are exactly where this stance has them.
pub spec fn Pose.shows(self, stance: Stance) -> Bool {
  is_at(@hips, stance.hips) and every limb: Limb { is_at(@tips.of(limb), stance.holds.of(limb).at) }
}

// Whether each limb that has the same hold in both stances is exactly on it.
pub spec fn Pose.keeps_shared_holds(self, from: Stance, to: Stance) -> Bool {
  every limb: Limb {
    if from.holds.of(limb) == to.holds.of(limb) { is_at(@tips.of(limb), from.holds.of(limb).at) }
  }
}

spec fn is_at(point: Point, cm: Point) -> Bool {
  point.x == cm.x * steps and point.y == cm.y * steps
}

pub fn Pose.of(stance: Stance) -> Pose { between(stance, stance, 0) }

// The hips and any limb that moves go in straight lines.
pub fn between(from: Stance, to: Stance, step: Step) -> Pose {
  // A limb that stays put is exactly on its hold while the body shifts.
  claim result.keeps_shared_holds(from, to)

  // The move starts in one stance and ends in the other.
  claim if step == 0 { result.shows(from) }
  claim if step == steps { result.shows(to) }

  (a, b) = (from.holds, to.holds)
  proof stays_in_reach(:left_hand, from, to, step)
  proof stays_in_reach(:right_hand, from, to, step)
  proof stays_in_reach(:left_foot, from, to, step)
  proof stays_in_reach(:right_foot, from, to, step)
  Pose {
    hips: blend(from.hips, to.hips, step),
    tips: Limbs {
      left_hand: blend(a.left_hand.at, b.left_hand.at, step),
      right_hand: blend(a.right_hand.at, b.right_hand.at, step),
      left_foot: blend(a.left_foot.at, b.left_foot.at, step),
      right_foot: blend(a.right_foot.at, b.right_foot.at, step),
    },
  }
}

fn blend(a: Point, b: Point, step: Step) -> Point {
  Point { x: a.x * (steps - step) + b.x * step, y: a.y * (steps - step) + b.y * step }
}

spec fn offset_x(stance: Stance, limb: Limb) -> Int {
  stance.holds.of(limb).at.x - stance.hips.x - limb.root_x
}

spec fn offset_y(stance: Stance, limb: Limb) -> Int {
  stance.holds.of(limb).at.y - stance.hips.y - limb.root_y
}

proof fn stays_in_reach(limb: Limb, from: Stance, to: Stance, step: Step) {
  claim is_within(
    offset_x(from, limb) * (steps - step) + offset_x(to, limb) * step,
    offset_y(from, limb) * (steps - step) + offset_y(to, limb) * step,
    limb.length * steps,
  )

  circle_is_convex(
    offset_x(from, limb),
    offset_y(from, limb),
    offset_x(to, limb),
    offset_y(to, limb),
    limb.length,
    step,
  )
}

// A straight line between two points in a circle stays in the circle.
proof fn circle_is_convex(x1: Int, y1: Int, x2: Int, y2: Int, radius: Int, step: Step) {
  require is_within(x1, y1, radius), is_within(x2, y2, radius)
  claim is_within(
    x1 * (steps - step) + x2 * step,
    y1 * (steps - step) + y2 * step,
    radius * steps,
  ) by {
    cases step
  }
}

// The same shape, this many cm lower.
pub fn Pose.lowered(self, cm: Int) -> Pose {
  drop = cm * steps
  Pose {
    hips: below(@hips, drop),
    tips: Limbs {
      left_hand: below(@tips.left_hand, drop),
      right_hand: below(@tips.right_hand, drop),
      left_foot: below(@tips.left_foot, drop),
      right_foot: below(@tips.right_foot, drop),
    },
  }
}

fn below(point: Point, drop: Int) -> Point { Point { x: point.x, y: point.y - drop } }

fn in_cm(point: Point) -> Spot {
  Spot { x: F64(point.x) / F64(steps), y: F64(point.y) / F64(steps) }
}

// A place on the torso, measured from the center of gravity.
pub fn Pose.torso(self, right: Int = 0, up: Int = 0) -> Spot {
  in_cm(Point { x: @hips.x + right * steps, y: @hips.y + up * steps })
}

pub fn Pose.root(self, limb: Limb) -> Spot { @torso(limb.root_x, limb.root_y) }

pub fn Pose.tip(self, limb: Limb) -> Spot { in_cm(@tips.of(limb)) }

// Elbows and knees also bend away from the wall, so only this much of the bend is seen.
const visible_bend = 0.7

// The elbow or knee, which points away from the body. Elbows would rather drop, and knees rise.
pub fn Pose.joint(self, limb: Limb) -> Spot {
  (root, tip) = (@root(limb), @tip(limb))
  (dx, dy) = (tip.x - root.x, tip.y - root.y)
  span = (dx * dx + dy * dy).sqrt()
  (outward, upward) = (F64(limb.root_x.sign()), if limb.is_hand { -0.4 } else { 0.4 })
  (across_x, across_y) = if span == 0.0 { (outward, 0.0) } else { (-dy / span, dx / span) }
  side = if across_x * outward + across_y * upward >= 0.0 { 1.0 } else { -1.0 }
  bend = side * visible_bend * (F64(limb.length * limb.length) - dx * dx - dy * dy).sqrt() / 2.0
  Spot { x: root.x + dx / 2.0 + across_x * bend, y: root.y + dy / 2.0 + across_y * bend }
}
