// Holds, walls and routes that several modules' tests use.
import ./body { Limbs }
import ./holds { Hold, Kind, Point }
import ./setter { Route }
import ./wall { Wall }

pub fn hold(x: Int, y: Int, kind: Kind = :jug) -> Hold { Hold { at: Point { x, y }, kind } }

// Standing straight, with both hands on this kind of hold, just above the shoulders.
pub fn upright(hands: Kind = :jug, feet: Kind = :jug) -> Limbs<Hold> {
  Limbs {
    left_hand: hold(80, 160, hands),
    right_hand: hold(120, 160, hands),
    left_foot: hold(80, 20, feet),
    right_foot: hold(120, 20, feet),
  }
}

// Two columns of holds, with a rung every 35 cm, that starts `upright` and ends in a top hold.
pub fn ladder(rungs: Int, kind: Kind) -> Wall {
  var all = List<Hold>()
  for rung in 0..rungs {
    for x in [80, 120] { all.push(hold(x, 20 + 35 * rung, kind)) }
  }

  all.push(hold(100, 35 * rungs + 35, :top))
  start = body.settle(upright(kind, kind)) else panic("the body fits")
  Wall { width: 200, height: 35 * rungs + 70, holds: all, start }
}

// A route of crimps, whose top is in reach from the start.
pub fn short_route() -> Route {
  top = hold(100, 210, :top)
  Route.checked(0, :easy, ladder(5, :crimp), [:reach(:left_hand, top), :reach(:right_hand, top)])
    else panic("that line climbs it")
}
