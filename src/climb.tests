import ./fixtures { hold, upright }
import ./holds { Kind }

fn climber_on(on: Limbs<Hold>, left: Int = 100, right: Int = 100) -> Climber {
  Climber { stance: body.settle(on) else panic("the body fits"), grip: Hands { left, right } }
}

// The right hand is so far out that the hips are 25 cm past the feet.
fn leaning(hands: Kind, feet: Kind = :jug) -> Limbs<Hold> {
  Limbs {
    ..upright(hands, feet),
    left_hand: hold(140, 160, hands),
    right_hand: hold(220, 140, hands),
  }
}

test "the hand that stays put pays double while the other reaches" {
  move: Move = :reach(:right_hand, hold(120, 190, :edge))
  expect climber_on(upright(:edge)).outcome(move)?.cost == Hands { left: 5, right: 3 }
}

test "both hands share the cost of a step" {
  move: Move = :reach(:left_foot, hold(80, 50))
  expect climber_on(upright(:edge)).outcome(move)?.cost == Hands { left: 3, right: 3 }
}

test "small holds, poor feet and leaning each drain the fingers" {
  expect climber_on(upright(:edge)).outcome(:rest)?.cost.left == 3
  expect climber_on(upright(:crimp)).outcome(:rest)?.cost.left == 5
  expect climber_on(upright(:crimp, feet: :chip)).outcome(:rest)?.cost.left == 7
  expect climber_on(leaning(:crimp)).outcome(:rest)?.cost.left == 16
}

test "a rest only restores the hand that's on a big hold, and less when leaning" {
  mixed = upright().replacing(:right_hand, hold(120, 160, :edge))
  expect climber_on(mixed, 20, 20).after(:rest)?.grip == Hands { left: 55, right: 17 }
  expect climber_on(leaning(:jug), 20, 20).after(:rest)?.grip == Hands { left: 30, right: 30 }
  expect climber_on(upright(), 90, 100).after(:rest)?.grip == Hands { left: 100, right: 100 }
}

test "fingers give out when the last of their grip goes" {
  move: Move = :reach(:right_hand, hold(120, 190, :edge))
  expect climber_on(upright(:edge), left: 6).after(move)?.grip.left == 1
  expect climber_on(upright(:edge), left: 5).outcome(move)?.ending
    == :fell(:fingers_gave_out(:left_hand))
  expect climber_on(upright(:edge), right: 3).outcome(move)?.ending
    == :fell(:fingers_gave_out(:right_hand))
}

test "leaning too far slips a hand off a sloper or a foot off a chip" {
  lunge: Move = :reach(:right_hand, hold(220, 140))
  on_sloper = upright().replacing(:left_hand, hold(140, 160, :sloper))
  expect climber_on(on_sloper).outcome(lunge)?.ending == :fell(:slipped(:left_hand))
  on_chips = upright(feet: :chip).replacing(:left_hand, hold(140, 160))
  expect climber_on(on_chips).outcome(lunge)?.ending == :fell(:slipped(:left_foot))
  expect climber_on(on_chips).after(:reach(:right_hand, hold(210, 140))) is not none
}

test "a hold that's out of reach, or already held, isn't a move" {
  climber = climber_on(upright())
  expect climber.outcome(:reach(:left_hand, hold(80, 300))) is none
  expect climber.outcome(:reach(:left_hand, upright().left_hand)) is none
}

test "topping out takes both hands" {
  top = hold(100, 190, :top)
  one_hand = climber_on(upright()).after(:reach(:left_hand, top)) else panic("it's in reach")
  expect not one_hand.has_topped_out()
  expect one_hand.after(:reach(:right_hand, top))?.has_topped_out() == true
}

// Half tired, and leaning this many cm right, or left if it's negative. `limb` is on this kind of
// hold, and the others are on jugs.
fn leaning_by(lean: Int, limb: Limb = :left_hand, kind: Kind = :jug) -> Climber {
  (hands, feet) = (lean + 10 * lean.sign(), -lean - 10 * lean.sign())
  on = Limbs {
    left_hand: hold(hands - 15, 130),
    right_hand: hold(hands + 15, 130),
    left_foot: hold(feet - 10, 20),
    right_foot: hold(feet + 10, 20),
  }

  climber = climber_on(on.replacing(limb, Hold { ..on.of(limb), kind }), 50, 50)
  expect climber.stance.lean() == lean
  climber
}

test "a sloper takes 12 cm of lean either way and a chip 24, under any limb, and no other slips" {
  (limb, kind, side) = (each(Limb.all), each(Kind.all), each(-1, 1))
  if limb.is_hand and kind is :chip { return }
  for lean in 0..=40 {
    ending = leaning_by(side * lean, limb, kind).outcome(:rest)?.ending
    if (kind is :sloper and lean > 12) or (kind is :chip and lean > 24) {
      expect ending == :fell(:slipped(limb))
    } else {
      expect ending is some(:held(_))
    }
  }
}

test "a rest on a jug gives less for each cm of lean, and tires a hand from 35 cm" {
  side = each(-1, 1)
  costs = [1, 34, 35, 40].map(lean => leaning_by(side * lean).outcome(:rest)?.cost.left else 0)
  expect costs == [-34, -1, 5, 5]
}

// The load is 20, plus each foot's share and 2 for each cm of lean. A hand that carries all of it
// pays a twentieth, times its hold's strain and rounded up.
test "a move's cost follows from the holds and the lean that it ends on" {
  (hand, strain) = each((Kind.top, 2), (:jug, 2), (:sloper, 4), (:edge, 5), (:crimp, 9))
  (foot, share) = each((Kind.top, 0), (:jug, 0), (:edge, 2), (:sloper, 4), (:crimp, 5), (:chip, 5))
  under = each(Limb.left_foot, :right_foot)
  for lean in -40..=40 {
    end = leaning_by(lean, under, foot).stance.holds
    goal = Hold { ..end.left_hand, kind: hand }
    start = Limbs {
      ..end,
      left_hand: hold(goal.at.x, 135),
      right_hand: Hold { ..end.right_hand, kind: hand },
    }

    effort = (20 + share + 2 * lean.abs()) * strain
    expect climber_on(start).outcome(:reach(:left_hand, goal))?.cost
      == Hands { left: effort.ceil_div(40), right: effort.ceil_div(20) }
  }
}

test "both hands pay for the lean that a move ends with, and not the one that it began with" {
  climber = climber_on(upright(:edge).replacing(:left_hand, hold(140, 160, :edge)))
  expect climber.stance.lean() == 0
  expect climber.outcome(:reach(:right_hand, hold(220, 140, :edge)))?.cost
    == Hands { left: 18, right: 9 }
}
