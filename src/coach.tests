import random
import ./fixtures
import ./setter { Grade }

test "following the hints gets to the top, however badly the climb began" {
  set_time_limit(120s)
  route = setter.set_route(6, each(Grade.all))
  var game = Game.new(route), coach = Coach.new(route), rng = random.new(1)
  for _ in 0..each(0, 5, 40) {
    (move, _) = rng.choice(route.wall.safe_moves(game.climber)) else break
    game.choose(move)
    game.commit()
  }

  for asked in 0..200 {
    match coach.hint(game) else break {
      :make(move) => {
        game.choose(move)
        expect game.preview()?.verdict == :safe
        game.commit()
      }
      :rewind(moves) => {
        expect asked == 0
        for _ in 0..moves { game.rewind() }
      }
    }
  }

  expect game.is_won()
}

test "after a fall, it says how far to rewind" {
  var game = Game.new(fixtures.short_route())
  var coach = Coach.new(game.route)
  while game.mishap is none {
    game.choose(:rest)
    game.commit()
  }

  // Finishing takes 16 grip from one hand, which has 2, 9, 16 and 23 at each move further back.
  expect coach.hint(game) == :rewind(4)
}
