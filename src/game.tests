import random
import ./fixtures { play }
import ./setter { Grade }

test "the setter's line can be played, is shown as safe, and wins only at its end" {
  route = setter.set_route(1, each(Grade.all))
  var game = Game.new(route)
  for move in route.line {
    expect not game.is_over()
    expect Game { ..game, choice: :move(move) }.preview()?.verdict == :safe
    play(edit game, move)
  }

  expect game.is_won()
  game.pick(:left_hand)
  game.choose(:rest)
  expect game.preview() is none
}

test "picking a limb again goes through its holds, and comes back round" {
  var game = Game.new(setter.set_route(1, :easy))
  game.pick(:right_hand)
  targets = game.targets()
  expect targets.size > 1
  for hold in targets + [targets[0]] {
    expect game.choice == :move(:reach(:right_hand, hold))
    game.pick(:right_hand)
  }

  game.cycle(-2)
  expect game.choice == :move(:reach(:right_hand, targets[targets.size - 1]))
}

test "hanging on a small hold comes to a dead end, and then a fall that can be rewound" {
  var game = Game.new(fixtures.short_route()), verdicts = List<Verdict>()
  while game.mishap is none {
    game.choose(:rest)
    verdicts.push(game.preview()?.verdict else panic("a rest is always possible"))
    game.commit()
  }

  // Each rest takes 7 grip, which leaves 2 after the 14th.
  expect verdicts
    == List.filled(13, Verdict.safe) + [:dead_end, :falls(:fingers_gave_out(:left_hand))]
  game.pick(:left_foot)
  expect game.choice == :nothing

  for _ in 0..100 { game.rewind() }
  expect game.climber == Climber.new(game.route.wall.start) and not game.is_over()
}

test "random play from all along the route keeps to the preview, and can be replayed" {
  route = setter.set_route(2, each(Grade.all))
  var rng = random.new(1), along = Game.new(route), falls = 0
  for move in route.line {
    var game = copy along
    for _ in 0..200 {
      before = game
      match rng.below(10) {
        0 => game.rewind()
        1 => game.choose(:rest)
        2..=6 => game.pick(Limb.all[rng.below(4)])
        else => {
          game.commit()
          shown = before.preview() else continue
          can_go_on = game.is_won() or not route.wall.moves_that_hold(game.climber).is_empty()
          expect (shown.verdict is :safe) == (game.mishap is none and can_go_on)
          if game.mishap is not none { falls += 1 }
        }
      }

      expect Limb.all.all(limb => route.wall.holds.has(game.climber.stance.holds.of(limb)))
      expect (game.choice is :move(_)) == (game.preview() is not none)
    }

    game.cancel()
    expect Game.replay(route, game.moves) == game
    play(edit along, move)
  }

  expect falls > 0
}

test "moves that a player couldn't have made can't be replayed" {
  route = fixtures.short_route()
  to_a_fall = List.filled(15, Move.rest)
  expect Game.replay(route, to_a_fall)?.mishap is not none
  expect Game.replay(route, route.line)?.is_won() == true

  expect Game.replay(route, to_a_fall + [:rest]) is none
  expect Game.replay(route, route.line + [:rest]) is none
  (off_the_wall, top) = (fixtures.hold(80, 190), fixtures.hold(100, 210, :top))
  expect Game.replay(route, [:reach(:left_hand, off_the_wall)]) is none
  expect Game.replay(route, [:reach(:left_foot, top)]) is none
}
