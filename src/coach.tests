import random
import ./fixtures { play }
import ./setter { Grade }

test "following the hints gets to the top, however badly the climb began" {
  set_time_limit(120s)
  route = setter.set_route(6, each(Grade.all))
  var game = Game.new(route), coach = Coach.new(route), rng = random.new(1)
  for _ in 0..each(0, 5, 40) {
    (move, _) = rng.choice(route.wall.moves_that_hold(game.climber)) else break
    play(edit game, move)
  }

  for asked in 0..200 {
    match coach.hint(game) else break {
      :make(move) => {
        game.choose(move)
        expect game.preview()?.verdict == :safe
        game.commit()
      }
      :rewind(moves) => {
        expect asked == 0
        for _ in 0..moves { game.rewind() }
      }
    }
  }

  expect game.is_won()
}

test "after a fall, it says how far to rewind" {
  var game = Game.new(fixtures.short_route())
  var coach = Coach.new(game.route)
  while game.mishap is none { play(edit game, :rest) }

  // Finishing takes 16 grip from one hand, which has 2, 9, 16 and 23 at each move further back.
  expect coach.hint(game) == :rewind(4)
}

// Returns the moves that were hinted, after any rewinds that were asked for first.
fn Coach.lead_to_the_top(edit self, take game: Game) -> List<Move> {
  if @hint(game) is some(:rewind(moves)) {
    for _ in 0..moves { game.rewind() }
  }

  var line = List<Move>(), seen = Set<Climber>()
  while @hint(game) is some(hint) {
    :make(move) = hint else panic("it asked for a rewind on the way up")
    expect not seen.has(game.climber)
    seen.add(game.climber)
    line.push(move)
    play(edit game, move)
  }

  expect game.is_won()
  line
}

test "whatever was hinted before, hints reach the top, and from the start keep the setter's line" (
  seed: Int,
) {
  set_time_limit(120s)
  route = setter.set_route(1, :hard)
  var game = Game.new(route), coach = Coach.new(route), rng = random.new(seed)
  for _ in 0..8 {
    (move, _) = rng.choice(route.wall.moves_that_hold(game.climber)) else break
    play(edit game, move)
    _ = coach.lead_to_the_top(game)
    expect coach.lead_to_the_top(Game.new(route)) == route.line
  }
}

test "a new line that passes through the start doesn't replace the setter's" {
  route = fixtures.short_route()
  var coach = Coach.new(route)
  coach.learn(Climber.new(route.wall.start), route.line.reversed())
  expect coach.lead_to_the_top(Game.new(route)) == route.line
}
