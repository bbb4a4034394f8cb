// Holds and stances that several modules' tests use.
import ./body { Limbs }
import ./holds { Hold, Kind, Point }

pub fn hold(x: Int, y: Int, kind: Kind = :jug) -> Hold { Hold { at: Point { x, y }, kind } }

// Standing straight, with both hands on this kind of hold, just above the shoulders.
pub fn upright(hands: Kind = :jug, feet: Kind = :jug) -> Limbs<Hold> {
  Limbs {
    left_hand: hold(80, 160, hands),
    right_hand: hold(120, 160, hands),
    left_foot: hold(80, 20, feet),
    right_foot: hold(120, 20, feet),
  }
}
