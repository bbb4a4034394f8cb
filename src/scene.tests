import ./fixtures
import ./screens { Picture }
import ./setter

fn drawn(game: Game, size: (Int, Int) = (47, 20)) -> Frame {
  var frame = Frame.new(size)
  draw(edit frame, game, Pose.of(game.climber.stance))
  frame
}

fn picture(game: Game, size: (Int, Int)) -> Text { drawn(game, size).text() }

test "a tall enough frame shows every hold" {
  game = Game.new(setter.set_route(1, :extreme))
  text = picture(game, each((47, 50), (90, 100)))
  for kind in Kind.all {
    expect text.count(kind.glyph) == game.route.wall.holds.count(hold => hold.kind == kind)
  }
}

test "each hold that a limb is aimed at is on the screen, in brackets" {
  route = setter.set_route(1, :hard)
  size = each((47, 20), (47, 22), (87, 38), (200, 20))
  var game = Game.new(route)
  for move in route.line {
    for limb in Limb.all {
      game.pick(limb)
      for hold in game.targets() {
        expect picture(game, size).contains("[{hold.kind.glyph}]")
        game.cycle(1)
      }
    }

    game.choose(move)
    game.commit()
  }
}

fn expect_marks(shown: Picture, hold: Hold, marks: Str, color: Color) {
  cells = [-1, 0, 1].filter_map(side => shown.at(spot(hold.at), side))
  expect cells.map(cell => "{cell.glyph}").join("") == "{marks[..1]}{hold.kind.glyph}{marks[1..]}"
  expect cells[0].style.color == color and cells[2].style.color == color
}

test "the brackets have the color of what then happens, and a fall marks the hold that gave out" {
  set_time_limit(120s)
  for game in fixtures.previews() {
    var next = copy game
    next.commit()
    can_go_on = next.is_won() or not next.route.wall.safe_moves(next.climber).is_empty()
    color: Color = if next.mishap is not none { :red } else if can_go_on { :green } else { :yellow }
    if game.choice is :move(:reach(_, hold)) {
      expect_marks(Picture.new(drawn(game)), hold, "[]", color)
    }

    if next.mishap is some(mishap) {
      expect_marks(Picture.new(drawn(next)), mishap.stance.holds.of(mishap.fall.limb()), "!!", :red)
    }
  }
}
