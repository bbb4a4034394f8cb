import ./fixtures { hold, upright }

fn leaning_mishap(fall: Fall) -> Mishap {
  holds = upright(feet: :chip)
    .replacing(:left_hand, hold(140, 160, :crimp))
    .replacing(:right_hand, hold(220, 140, :edge))
  Mishap {
    stance: body.settle(holds) else panic("it fits"),
    cost: Hands { left: 36, right: 10 },
    fall,
  }
}

test "a fall names the limb, the hold and the numbers that caused it" {
  grip = Hands { left: 30, right: 7 }
  expect cause(leaning_mishap(:fingers_gave_out(:left_hand)), grip)
    == "Your left hand gave out on the crimp. It had 30 grip left, and the move took 36. You were leaning 25 cm right."
  expect cause(leaning_mishap(:fingers_gave_out(:right_hand)), grip)
    .starts_with("Your right hand gave out on the edge. It had 7 grip left, and the move took 10.")
  expect cause(leaning_mishap(:slipped(:left_foot)), grip)
    == "Your left foot slipped off the chip. You were leaning 25 cm right, and it only takes 24 cm."
}
