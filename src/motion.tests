import ./fixtures
import ./pose { Spot }

// Commits the chosen move, and returns each picture of it.
fn film(edit game: Game) -> List<Pose> {
  var motion = Motion.leaving(game)
  game.commit()
  var figures: List<Pose> = [motion.figure(game)]
  while motion.is_playing(game) {
    motion.advance()
    figures.push(motion.figure(game))
  }

  figures
}

test "a hand travels from its old hold to its new one" {
  var game = Game.new(fixtures.short_route())
  game.pick(:left_hand)
  tips = film(edit game).map(figure => figure.tip(:left_hand))
  expect tips.first() == Spot { x: 80.0, y: 160.0 } and tips.last() == Spot { x: 100.0, y: 210.0 }
}

test "a fall stops at the ground" {
  var game = Game.new(fixtures.short_route()), figures = List<Pose>()
  while game.mishap is none {
    game.choose(:rest)
    figures = film(edit game)
  }

  expect figures.first()?.tip(:left_foot).y == 20.0 and figures.last()?.tip(:left_foot).y == 0.0
}

test "a fall is drawn from the stance that the move tried for, and drops without changing shape" {
  for chosen in fixtures.previews() {
    shown = chosen.preview() else panic("a move is chosen")
    if shown.verdict is not :falls(_) { continue }
    var game = copy chosen
    figures = film(edit game)
    tried = Pose.of(shown.stance)
    expect figures[0] == Pose.of(chosen.climber.stance) and figures[pose.steps] == tried
    lowest_foot = min(shown.stance.holds.left_foot.at.y, shown.stance.holds.right_foot.at.y)
    expect figures.last() == tried.lowered(min(110, lowest_foot))
  }
}
