import ./fixtures

test "a route's line gets to its one top hold, with the grip that its grade promises" {
  set_time_limit(120s)
  grade = each(Grade.all)
  route = set_route(each(0, 1, 2, 3, 4, 999_999, Int.min_value(), Int.max_value()), grade)
  var climber = Climber.new(route.wall.start)
  for move in route.line {
    expect not climber.has_topped_out()
    if move is :reach(limb, hold) { expect route.wall.targets(climber, limb).has(hold) }
    climber = climber.after(move) else panic("the setter fell")
    expect min(climber.grip.left, climber.grip.right) > grade.spare.0
  }

  tops = route.wall.holds.filter(hold => hold.kind is :top)
  expect tops == [climber.stance.holds.left_hand] and tops == [climber.stance.holds.right_hand]
  expect tops[0].at.y == grade.top
}

test "a seed always gives the same wall, and another seed a different one" {
  expect set_route(7, :easy).wall == set_route(7, :easy).wall
  expect set_route(7, :easy).wall != set_route(8, :easy).wall
}

test "holds are on the wall and apart, and the climber starts on four of them" (
  seed: Int,
  grade: Grade,
) {
  var rng = random.new(seed)
  wall = scatter(edit rng, grade)
  for index, hold in wall.holds {
    expect 0 < hold.at.x < wall.width and 0 < hold.at.y < wall.height
    expect wall.holds[..index].all(other => {
      (other.at.x - hold.at.x).abs() >= 25 or (other.at.y - hold.at.y).abs() >= 20
    })
  }

  expect body.Limb.all.all(limb => wall.holds.has(wall.start.holds.of(limb)))
}

test "a route is refused if its line fails, it has two tops, or it starts off the wall" {
  route = fixtures.short_route()
  var wall = copy route.wall
  expect Route.checked(0, :easy, wall, route.line) is not none
  expect Route.checked(0, :easy, wall, [route.line[0]]) is none

  two_tops = Wall { ..wall, holds: wall.holds + [fixtures.hold(150, 210, :top)] }
  expect Route.checked(0, :easy, two_tops, route.line) is none

  missing = wall.start.holds.of(each(body.Limb.all))
  wall.holds.retain(hold => hold != missing)
  expect Route.checked(0, :easy, wall, route.line) is none
}
