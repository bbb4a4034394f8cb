import ./fixtures { play }
import ./screens { Line, Picture }
import ./setter

fn drawn(game: Game, size: (Int, Int) = (47, 20)) -> Frame {
  var frame = Frame.new(size)
  draw(edit frame, game, Pose.of(game.climber.stance))
  frame
}

fn picture(game: Game, size: (Int, Int)) -> Text { drawn(game, size).text() }

test "a tall enough frame shows every hold" {
  game = Game.new(setter.set_route(1, :extreme))
  text = picture(game, each((47, 50), (90, 100)))
  for kind in Kind.all {
    expect text.count(kind.glyph) == game.route.wall.holds.count(hold => hold.kind == kind)
  }
}

test "each hold that a limb is aimed at is on the screen, in brackets" {
  route = setter.set_route(1, :hard)
  size = each((47, 20), (47, 22), (87, 38), (200, 20))
  var game = Game.new(route)
  for move in route.line {
    for limb in Limb.all {
      game.pick(limb)
      for hold in game.targets() {
        expect picture(game, size).contains("[{hold.kind.glyph}]")
        game.cycle(1)
      }
    }

    play(edit game, move)
  }
}

fn expect_marks(shown: Picture, hold: Hold, marks: Str, color: Color) {
  cells = [-1, 0, 1].filter_map(side => shown.at(spot(hold.at), side))
  expect cells.map(cell => "{cell.glyph}").join("") == "{marks[..1]}{hold.kind.glyph}{marks[1..]}"
  expect cells[0].style.color == color and cells[2].style.color == color
}

test "the brackets have the color of what then happens, and a fall marks the hold that gave out" {
  set_time_limit(120s)
  for game in fixtures.previews() {
    var next = copy game
    next.commit()
    can_go_on = next.is_won() or not next.route.wall.moves_that_hold(next.climber).is_empty()
    color: Color = if next.mishap is not none { :red } else if can_go_on { :green } else { :yellow }
    if game.choice is :move(:reach(_, hold)) {
      expect_marks(Picture.new(drawn(game)), hold, "[]", color)
    }

    if next.mishap is some(mishap) {
      expect_marks(Picture.new(drawn(next)), mishap.stance.holds.of(mishap.fall.limb()), "!!", :red)
    }
  }
}

test "the figure on the screen is the pose, at each step of a move and a fall" {
  set_time_limit(120s)
  (size, cm_per_dot) = each(((47, 20), 5.0), ((113, 50), 2.1))
  games = fixtures.previews()
  for index in 0..games.size by 5 {
    var game = copy games[index]
    (from, to) = (game.climber.stance, game.preview()?.stance else panic("a move is chosen"))
    game.commit()
    drop = if game.mishap is none { 0 } else { 20 }
    figure = pose.between(from, to, index % (pose.steps + 1)).lowered(drop)
    var frame = Frame.new(size)
    draw(edit frame, game, figure)
    Picture.new(frame, cm_per_dot).expect_figure(figure)
  }
}

test "a preview lights up its limb, and hangs the plumb line where the move would leave the hips" {
  set_time_limit(120s)
  games = fixtures.previews()
  for index in 0..games.size by 5 {
    game = games[index]
    :move(:reach(limb, hold)) = game.choice else continue
    (shown, figure) = (Picture.new(drawn(game, (113, 50)), 2.1), Pose.of(game.climber.stance))
    lit = shown.dots(picked_color)
    shown.expect_figure(figure, lit)

    // A cell has one color, so the light can spill onto the dots of another bone in that cell.
    lines = screens.bones(figure, limb) + [Line { from: figure.tip(limb), to: spot(hold.at) }]
    expect lit.all(dot => shown.is_on(dot, lines, spill: 3.2))
    expect lit.any(dot => shown.is_on(dot, lines[..1]))
      and lit.any(dot => shown.is_on(dot, lines[1..2]))

    to = game.preview()?.stance else panic("a move is chosen")
    (green, red) = (shown.dots(:numbered(71)), shown.dots(:numbered(203)))
    expect green.is_empty() == (to.lean() != 0) and red.is_empty() == (to.lean() == 0)
    plumb = Line { from: spot(to.hips), to: spot(Point { ..to.hips, y: 0 }) }
    expect (green + red).all(dot => shown.is_on(dot, [plumb]))
  }
}

test "just the holds in use are filled in, and just those in reach are underlined" {
  set_time_limit(120s)
  games = fixtures.previews()
  for index in 0..games.size by 20 {
    game = games[index]
    (shown, on) = (Picture.new(drawn(game)), game.climber.stance.holds)
    for hold in game.route.wall.holds {
      cell = shown.at(spot(hold.at)) else continue
      is_in_reach = game.choice is :move(:reach(limb, _))
        and game.climber.outcome(:reach(limb, hold)) is not none
      expect "{cell.glyph}" == hold.kind.glyph and cell.style.underline == is_in_reach
      expect cell.style.reverse
        == [on.left_hand, on.right_hand, on.left_foot, on.right_foot].has(hold)
    }
  }
}

test "the head is a ring above the shoulders" {
  game = Game.new(fixtures.short_route())
  center = Pose.of(game.climber.stance).torso(up: 68)
  dots = Picture.new(drawn(game, (113, 50)), 2.1).dots(:numbered(231))
  expect not dots.any(dot => screens.distance(dot, center) < 5.0)
  for degrees in 0..360 by 30 {
    angle = F64(degrees).to_radians()
    edge = Spot { x: center.x + 9.0 * angle.cos(), y: center.y + 9.0 * angle.sin() }
    expect dots.any(dot => screens.distance(dot, edge) < 3.0)
  }
}

test "only a fallen climber hangs on a rope, which goes straight up out of the picture" {
  var game = Game.new(setter.set_route(5, :hard))
  while game.mishap is none {
    expect Picture.new(drawn(game)).dots(:numbered(178)).is_empty()
    game.pick(:right_hand)
    game.commit()
  }

  shown = Picture.new(drawn(game))
  (rope, harness) = (shown.dots(:numbered(178)), Pose.of(game.climber.stance).torso())
  line = Line { from: harness, to: Spot { ..harness, y: F64(game.route.wall.height) } }
  expect not rope.is_empty() and rope.all(dot => shown.is_on(dot, [line]))

  // It has no gaps, though the figure and the holds are drawn in front of it.
  for cm in 0..game.route.wall.height by 20 {
    cell = shown.at(Spot { ..harness, y: harness.y + F64(cm) }) else break
    expect cell.glyph != ' '
  }
}
