import ./fixtures { ladder }

test "the camera follows the climber, and stops at the ground and the top" {
  wall = ladder(24, :jug)
  expect Camera.new(wall, 44, 22, focus: 100.0).ground == 21
  high = Spot { x: 100.0, y: 500.0 }
  expect Camera.new(wall, 44, 22, focus: high.y).cell(high).1 == 10
  top = Spot { x: 100.0, y: F64(wall.height) }
  expect Camera.new(wall, 44, 22, focus: top.y).cell(top).1 == 0
}

test "lines are drawn in Braille, and share the cells that they cross" {
  var sketch = Sketch.new(Camera { cm_per_dot: 5.0, left: 0, ground: 1 })
  var frame = Frame.new((3, 1))
  sketch.line(Spot { x: 0.0, y: 0.0 }, Spot { x: 25.0, y: 0.0 }, Style {})
  sketch.line(Spot { x: 0.0, y: 0.0 }, Spot { x: 0.0, y: 15.0 }, Style {})
  sketch.paint(edit frame)
  expect frame.text().trim() == "⣇⣀⣀"
}
