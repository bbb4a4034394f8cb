import ./fixtures { ladder }

fn line_up(wall: Wall) -> List<Move>? {
  var tried = Tried()
  find_line(wall, Climber.new(wall.start), edit tried)
}

test "it climbs a ladder of jugs" {
  wall = ladder(24, :jug)
  expect line_up(wall) is some(line) and wall.is_climbed_by(line)
}

test "it gives up at a blank stretch, though the climber can rest for ever" {
  var wall = ladder(24, :jug)
  wall.holds.retain(each => not (200 < each.at.y < 600))
  expect line_up(wall) is none
}
