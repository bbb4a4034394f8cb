import ./climb { Climber }
import ./fixtures { hold, upright }
import ./screens { distance }
import ./setter

fn expect_bones_fit(pose: Pose) {
  for limb in Limb.all {
    bone = if limb.is_hand { 32.5 } else { 42.5 }
    expect distance(pose.root(limb), pose.joint(limb)) <= bone + 1e-9
    expect distance(pose.joint(limb), pose.tip(limb)) <= bone + 1e-9
  }
}

test "no bone is drawn too long, at any step of any move along a route" {
  route = setter.set_route(3, :severe)
  var climber = Climber.new(route.wall.start)
  for move in route.line {
    for (_, next) in route.wall.moves_that_hold(climber) {
      for step in 0..=steps { expect_bones_fit(between(climber.stance, next.stance, step)) }
    }

    climber = climber.after(move) else panic("the line holds")
  }
}

test "an arm can fold right up to its shoulder" {
  on = Limbs { ..upright(), left_hand: hold(85, 135), right_hand: hold(115, 135) }
  pose = Pose.of(body.settle(on) else panic("it fits"))
  expect pose.tip(:left_hand) == pose.root(:left_hand)
  expect_bones_fit(pose)
}

test "a move starts on one hold and ends on the other" {
  from = body.settle(upright()) else panic("it fits")
  to = body.settle(upright().replacing(:left_hand, hold(60, 200))) else panic("it fits")
  expect between(from, to, 0).tip(:left_hand) == Spot { x: 80.0, y: 160.0 }
  expect between(from, to, 4).tip(:left_hand) == Spot { x: 70.0, y: 180.0 }
  expect between(from, to, steps).lowered(50).tip(:left_hand) == Spot { x: 60.0, y: 150.0 }
}

test "limbs are drawn from the shoulders and hips to their holds" {
  pose = Pose.of(body.settle(upright()) else panic("it fits"))
  expect pose.torso() == Spot { x: 100.0, y: 85.0 }
  expect Limb.all.map(limb => (pose.root(limb).x, pose.root(limb).y))
    == [(85.0, 135.0), (115.0, 135.0), (90.0, 85.0), (110.0, 85.0)]
  expect Limb.all.map(limb => (pose.tip(limb).x, pose.tip(limb).y))
    == [(80.0, 160.0), (120.0, 160.0), (80.0, 20.0), (120.0, 20.0)]
}
