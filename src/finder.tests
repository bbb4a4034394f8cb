import ./fixtures { hold, ladder }

fn line_up(wall: Wall, reserve: Int = 0) -> List<Move>? {
  find_line(wall, Climber.new(wall.start), reserve)
}

test "it climbs a ladder of jugs" {
  wall = ladder(24, :jug)
  expect line_up(wall) is some(line) and wall.is_climbed_by(line)
}

test "it doesn't cross a blank stretch" {
  var wall = ladder(24, :jug)
  wall.holds.retain(each => not (300 < each.at.y < 600))
  expect line_up(wall) is none
}

test "it rests where the fingers wouldn't last otherwise" {
  var wall = ladder(22, :edge)
  expect line_up(wall, reserve: 20) is none
  wall.holds.push(hold(100, 470, :jug))
  line = line_up(wall, reserve: 20) else panic("the jug makes it possible")
  expect wall.is_climbed_by(line) and line.has(:rest)
}
