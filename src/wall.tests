import ./fixtures { hold, ladder }

const top = hold(100, 210, :top)
const line: List<Move> = [:reach(:left_hand, top), :reach(:right_hand, top)]

test "targets are the holds in reach, highest first" {
  wall = ladder(5, :jug)
  expect wall.targets(Climber.new(wall.start), :left_hand) == [
    top,
    hold(120, 160),
    hold(80, 125),
    hold(120, 125),
    hold(80, 90),
    hold(120, 90),
    hold(80, 55),
    hold(120, 55),
  ]
}

test "a line has to get both hands to the top" {
  expect ladder(5, :jug).is_climbed_by(line)
  expect not ladder(5, :jug).is_climbed_by(line[..1])
  expect not ladder(5, :jug).is_climbed_by([])
}

test "a line can't use a hold that isn't on the wall" {
  expect not ladder(7, :jug).is_climbed_by(line)
}

test "a line can't reach too far" {
  far_top = hold(100, 280, :top)
  expect not ladder(7, :jug)
    .is_climbed_by([:reach(:left_hand, far_top), :reach(:right_hand, far_top)])
}

test "a line can't outlast the fingers" {
  expect ladder(5, :crimp).is_climbed_by(line)
  expect not ladder(5, :crimp).is_climbed_by(List.filled(14, Move.rest) + line)
}
