import ./fixtures
import ./pose { Spot }

// Commits the chosen move, and returns each picture of it.
fn film(edit game: Game) -> List<Pose> {
  var motion = Motion.leaving(game)
  game.commit()
  var figures: List<Pose> = [motion.figure(game)]
  while motion.is_playing(game) {
    motion.advance()
    figures.push(motion.figure(game))
  }

  figures
}

test "a hand travels from its old hold to its new one" {
  var game = Game.new(fixtures.short_route())
  game.pick(:left_hand)
  tips = film(edit game).map(figure => figure.tip(:left_hand))
  expect tips.first() == Spot { x: 80.0, y: 160.0 } and tips.last() == Spot { x: 100.0, y: 210.0 }
}

test "a fall stops at the ground" {
  var game = Game.new(fixtures.short_route()), figures = List<Pose>()
  while game.mishap is none {
    game.choose(:rest)
    figures = film(edit game)
  }

  expect figures.first()?.tip(:left_foot).y == 20.0 and figures.last()?.tip(:left_foot).y == 0.0
}
