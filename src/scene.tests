import ./setter

fn picture(game: Game, size: (Int, Int)) -> Text {
  var frame = Frame.new(size)
  draw(edit frame, game, Pose.of(game.climber.stance))
  frame.text()
}

test "a tall enough frame shows every hold" {
  game = Game.new(setter.set_route(1, :extreme))
  text = picture(game, each((47, 50), (90, 100)))
  for kind in Kind.all {
    expect text.count(kind.glyph) == game.route.wall.holds.count(hold => hold.kind == kind)
  }
}

test "each hold that a limb is aimed at is on the screen, in brackets" {
  route = setter.set_route(1, :hard)
  size = each((47, 20), (47, 22), (87, 38), (200, 20))
  var game = Game.new(route)
  for move in route.line {
    for limb in Limb.all {
      game.pick(limb)
      for hold in game.targets() {
        expect picture(game, size).contains("[{hold.kind.glyph}]")
        game.cycle(1)
      }
    }

    game.choose(move)
    game.commit()
  }
}
