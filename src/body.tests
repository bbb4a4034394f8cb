import ./fixtures { hold, upright }

test "the body stands over the feet when the hands are above them" {
  stance = settle(upright()) else panic("it fits")
  expect stance.hips == Point { x: 100, y: 85 } and stance.lean() == 0
}

test "hands that are off to one side draw the body after them" {
  stance = settle(Limbs { ..upright(), left_hand: hold(140, 160), right_hand: hold(180, 160) })
  expect stance?.hips.x == 130 and stance?.lean() == 10
}

test "a far hand pulls the body out past the feet" {
  right = Limbs { ..upright(), left_hand: hold(140, 160), right_hand: hold(220, 140) }
  expect settle(right)?.lean() == 25
  left = Limbs { ..upright(), left_hand: hold(-20, 140), right_hand: hold(60, 160) }
  expect settle(left)?.lean() == -25
}

test "the limbs that stay put limit how far another can reach" {
  high = upright().replacing(:left_hand, hold(85, 210))
  expect settle(high) is not none
  expect settle(upright().replacing(:left_hand, hold(85, 230))) is none

  // With the feet moved up, the same hold is in reach.
  stepped_up = Limbs { ..high, left_foot: hold(80, 60), right_foot: hold(120, 60) }
  expect settle(stepped_up.replacing(:left_hand, hold(85, 230))) is not none
}

test "hands can't use a foot chip" { expect settle(upright(hands: :chip)) is none }

test "only a big hold has room for two" {
  for kind in holds.Kind.all {
    (hands, feet) = (hold(100, 160, kind), hold(100, 20, kind))
    has_room = kind is :jug | :top
    expect (settle(Limbs { ..upright(), left_hand: hands, right_hand: hands }) is not none)
      == has_room
    expect (settle(Limbs { ..upright(), left_foot: feet, right_foot: feet }) is not none)
      == has_room
  }
}

test "limbs cross only a little" {
  expect settle(upright().replacing(:left_hand, hold(140, 160))) is not none
  expect settle(upright().replacing(:left_hand, hold(150, 160))) is none
  expect settle(upright().replacing(:right_foot, hold(50, 20))) is none
}

type Nudge = Int where -70 <= it <= 70

fn distance(a: Point, x: Int, y: Int) -> F64 { F64((a.x - x).pow(2) + (a.y - y).pow(2)).sqrt() }

// Tries every place for the hips, and returns the x of each that fits.
fn possible_hips(hands: [Point; 2], feet: [Point; 2]) -> List<Int> {
  var columns = List<Int>()
  for x in -100..=300 by 5 {
    for y in -100..=300 by 5 {
      fits = distance(hands[0], x - 15, y + 50) <= 65.0
        and distance(hands[1], x + 15, y + 50) <= 65.0
        and distance(feet[0], x - 10, y) <= 85.0
        and distance(feet[1], x + 10, y) <= 85.0
        and hands.all(hand => hand.y >= y)
        and feet.all(foot => foot.y <= y - 25)
      if fits { columns.push(x) }
    }
  }

  columns
}

test "it finds a stance whenever there is one, nearest the middle" (
  xs: [Nudge; 4],
  ys: [Nudge; 4],
) {
  on = Limbs {
    left_hand: hold(80 + xs[0], 140 + ys[0]),
    right_hand: hold(120 + xs[1], 140 + ys[1]),
    left_foot: hold(80 + xs[2], 20 + ys[2]),
    right_foot: hold(120 + xs[3], 20 + ys[3]),
  }

  (hands, feet) = ([on.left_hand.at, on.right_hand.at], [on.left_foot.at, on.right_foot.at])
  is_tangled = hands[0].x > hands[1].x + 20 or feet[0].x > feet[1].x + 20
  total = hands.sum(hand => hand.x) + feet.sum(foot => foot.x)
  nearest = possible_hips(hands, feet).map(x => (4 * x - total).abs()).min()
  expect settle(on).map(stance => (4 * stance.hips.x - total).abs())
    == if is_tangled { none } else { nearest }
}
