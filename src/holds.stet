// The kinds of hold, and where a hold is.

// A place on the wall, in centimeters from its bottom left corner.
pub data Point { x: Int, y: Int }

// - `strain` is how quickly the hold tires a hand. It's none if a hand can't use the hold.
// - `footing` is the load that a foot on the hold leaves for the hands to carry.
// - `max_lean` is how far the climber can lean before a hand or foot slips off, if it ever does.
// - A big hold has room for two limbs, and a hand can rest on it.
pub table Kind | glyph: Str | strain: Int? | footing: Int | max_lean: Int? | is_big: Bool {
  top          | "★"        | 2            | 0            | none           | true
  jug          | "●"        | 2            | 0            | none           | true
  sloper       | "◠"        | 4            | 4            | 12             | false
  edge         | "▬"        | 5            | 2            | none           | false
  crimp        | "-"        | 9            | 5            | none           | false
  chip         | "▴"        | none         | 5            | 24             | false
}

pub data Hold { at: Point, kind: Kind }

pub table advice(kind: Kind) -> Str {
  :top    => "both hands here finish the route"
  :jug    => "big: rest here, with room for two"
  :sloper => "round: easy to hold, but slips if you lean"
  :edge   => "fair for a hand, good for a foot"
  :crimp  => "a tiny edge that drains fingers fast"
  :chip   => "for feet only, and slips if you lean far"
}

test "the kinds can be told apart without color" {
  expect Set.of(Kind.all.map(kind => kind.glyph)).size == Kind.all.size
}
