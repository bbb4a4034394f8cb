// Holds, walls, routes and games that several modules' tests use.
import ./ascent { Ascent }
import ./attempt { Progress }
import ./body { Limb, Limbs }
import ./climb { Move }
import ./game { Game }
import ./holds { Hold, Kind, Point }
import ./logbook { Entry, WallId }
import ./setter { Grade, Route }
import ./wall { Wall }

pub fn hold(x: Int, y: Int, kind: Kind = :jug) -> Hold { Hold { at: Point { x, y }, kind } }

// Standing straight, with both hands on this kind of hold, just above the shoulders.
pub fn upright(hands: Kind = :jug, feet: Kind = :jug) -> Limbs<Hold> {
  Limbs {
    left_hand: hold(80, 160, hands),
    right_hand: hold(120, 160, hands),
    left_foot: hold(80, 20, feet),
    right_foot: hold(120, 20, feet),
  }
}

// Two columns of holds, with a rung every 35 cm, that starts `upright` and ends in a top hold.
pub fn ladder(rungs: Int, kind: Kind) -> Wall {
  var all = List<Hold>()
  for rung in 0..rungs {
    for x in [80, 120] { all.push(hold(x, 20 + 35 * rung, kind)) }
  }

  all.push(hold(100, 35 * rungs + 35, :top))
  start = body.settle(upright(kind, kind)) else panic("the body fits")
  Wall { width: 200, height: 35 * rungs + 70, holds: all, start }
}

// A route of crimps, whose top is in reach from the start.
pub fn short_route(seed: Int = 0, grade: Grade = :easy) -> Route {
  top = hold(100, 210, :top)
  Route.checked(seed, grade, ladder(5, :crimp), [:reach(:left_hand, top), :reach(:right_hand, top)])
    else panic("that line climbs it")
}

// A wall that has both a best ascent and an unfinished attempt.
pub fn sample_entry() -> Entry {
  Entry {
    wall: WallId { grade: :hard, seed: -5 },
    par: 30,
    attempts: 2,
    best: Ascent { style: :dogged, moves: 28 },
    unfinished: Progress { style: :redpoint, moves: [:rest, :reach(:left_hand, hold(1, 2))] },
    last_played: 7,
  }
}

pub fn play(edit game: Game, move: Move) {
  game.choose(move)
  game.commit()
}

// The game with each move that it offers chosen in turn.
fn each_choice(take game: Game) -> List<Game> {
  game.choose(:rest)
  var games: List<Game> = [game]
  for limb in Limb.all {
    for target in game.route.wall.targets(game.climber, limb) {
      game.choose(:reach(limb, target))
      games.push(game)
    }
  }

  games
}

// A game for each move that's offered all along two routes, and while tiring on a short one. They
// have every kind of verdict, and leans to both sides.
pub fn previews() -> List<Game> {
  var games = List<Game>()
  for route in [setter.set_route(5, :hard), setter.set_route(5, :extreme)] {
    var climbing = Game.new(route)
    for move in route.line {
      games.append(each_choice(climbing))
      play(edit climbing, move)
    }
  }

  var tiring = Game.new(short_route())
  for rests in 0..=14 {
    if rests >= 12 { games.append(each_choice(tiring)) }
    play(edit tiring, :rest)
  }

  games
}

test "the previews have every kind of verdict, and leans to both sides" {
  shown = previews().filter_map(each => each.preview())
  expect shown.any(each => each.verdict is :safe) and shown.any(each => each.verdict is :dead_end)
  expect shown.any(each => each.verdict is :falls(:slipped(limb)) and limb.is_hand)
  expect shown.any(each => each.verdict is :falls(:slipped(limb)) and not limb.is_hand)
  expect shown.any(each => each.verdict is :falls(:fingers_gave_out(:left_hand)))
  expect shown.any(each => each.verdict is :falls(:fingers_gave_out(:right_hand)))
  expect shown.any(each => each.stance.lean() < 0) and shown.any(each => each.stance.lean() > 0)
}
