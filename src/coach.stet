// Gives hints. It remembers each line that it has found, so that a player who keeps asking is led
// along one line to the top, and not back and forth between two.
import ./climb { Climber, Move }
import ./finder
import ./game { Game }
import ./setter { Route }

// `rewind` is how many moves to take back before there's a known way up.
pub type Hint = make(Move) | rewind(Int)

pub type Coach { known: List<(Climber, Move)> = [] }

pub fn Coach.new(route: Route) -> Coach {
  var coach = Coach {}
  coach.learn(Climber.new(route.wall.start), route.line)
  coach
}

fn Coach.learn(edit self, start: Climber, line: [Move]) {
  var climber = start
  for move in line {
    @known.push((climber, move))
    climber = climber.after(move) else panic("a line has no falls")
  }
}

spec fn is_on_a_way_up(game: Game, move: Move) -> Bool {
  game.mishap is none
    and game.route.wall.has_hold_for(move)
    and game.climber.after(move) is some(next)
    and game.route.wall.has_way_up(next)
}

// Whether there's a way up after this many rewinds, and none after fewer or without any. After a
// fall, the first rewind only takes back the fall.
spec fn is_fewest_rewinds(game: Game, count: Int) -> Bool {
  places = game.past + [game.climber]
  target = game.past.size - count + if game.mishap is none { 0 } else { 1 }
  count > 0
    and 0 <= target
    and game.route.wall.has_way_up(places[target])
    and every later in target + 1..places.size { not game.route.wall.has_way_up(places[later]) }
}

// Returns none if the route is finished.
pub fn Coach.hint(edit self, game: Game) -> Hint? {
  claim (result is none) == game.is_won()
  claim if result is some(:make(move)) { is_on_a_way_up(game, move) }
  claim if result is some(:rewind(count)) { is_fewest_rewinds(game, count) }

  if game.is_won() { return none }
  falls = if game.mishap is none { 0 } else { 1 }
  for back, climber in (game.past + [game.climber]).reversed() {
    move = @next_move(game.route, climber) else continue
    return if back + falls == 0 { :make(move) } else { :rewind(back + falls) }
  }

  panic("the setter's line is known from the start")
}

fn Coach.next_move(edit self, route: Route, climber: Climber) -> Move? {
  if @recall(climber) is none { @learn(climber, try finder.find_line(route.wall, climber)) }
  @recall(climber)
}

// Taking the latest entry means that each hint is further down the list than the one before it.
fn Coach.recall(self, climber: Climber) -> Move? {
  (try @known.last_where(((from, _)) => from == climber)).1
}
