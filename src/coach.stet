// Gives hints. It remembers each line that it has found, so that a player who keeps asking is led
// along one line to the top, and not back and forth between two.
import ./climb { Climber, Move }
import ./explorer { Tried }
import ./finder
import ./game { Game }
import ./setter { Route }
import ./wall { Wall }

// `rewind` is how many moves to take back before there's a way up.
pub type Hint = make(Move) | rewind(Int)

// Each line is stored from its last move to its first, and a climber's first entry is the one
// that's hinted. So a new line joins an older one where they meet, and never replaces it.
pub type Coach { wall: Wall, known: List<(Climber, Move)> = [] }
  claim every (from, move) in @known { is_on_a_way_up(@wall, from, move) }
  // A move leads to the top or to an earlier entry, so there are no circles.
  claim every at, (from, move) in @known { ends_within(@known[..at], from, move) }
  claim every method { @wall == old @wall and (old @known).is_prefix_of(@known) }

spec fn is_on_a_way_up(wall: Wall, from: Climber, move: Move) -> Bool {
  wall.has_way_up(from)
    and wall.has_hold_for(move)
    and from.after(move) is some(next)
    and wall.has_way_up(next)
}

spec fn ends_within(entries: [(Climber, Move)], from: Climber, move: Move) -> Bool {
  from.after(move) is some(next)
    and (next.has_topped_out() or any entry in entries { entry.0 == next })
}

pub fn Coach.new(route: Route) -> Coach {
  var coach = Coach { wall: route.wall }
  coach.learn(Climber.new(route.wall.start), route.line)
  coach
}

fn Coach.learn(edit self, climber: Climber, line: [Move]) {
  proved require @wall.leads_up(climber, line)
  claim climber.has_topped_out() or any entry in @known { entry.0 == climber }

  move = line.first() else return
  @learn(climber.after(move) else panic("a line has no falls"), line[1..])
  @known.push((climber, move))
}

// Whether there's a way up after this many rewinds, and none after fewer or without any. After a
// fall, the first rewind only takes back the fall.
spec fn is_fewest_rewinds(game: Game, count: Int) -> Bool {
  places = game.past + [game.climber]
  target = game.past.size - count + if game.mishap is none { 0 } else { 1 }
  count > 0
    and 0 <= target
    and game.route.wall.has_way_up(places[target])
    and every later in target + 1..places.size { not game.route.wall.has_way_up(places[later]) }
}

// Returns none if the route is finished.
pub fn Coach.hint(edit self, game: Game) -> Hint? {
  require game.route.wall == @wall
  claim (result is none) == game.is_won()
  claim if result is some(:make(move)) {
    game.mishap is none and is_on_a_way_up(game.route.wall, game.climber, move)
  }

  claim if result is some(:rewind(count)) { is_fewest_rewinds(game, count) }

  // A hinted move finishes the route, or leads to a climber whose entry is earlier in the list.
  claim if result is some(:make(move)) {
    @place_of(game.climber) is some(at) and ends_within(@known[..at], game.climber, move)
  }

  if game.is_won() { return none }
  falls = if game.mishap is none { 0 } else { 1 }
  places = game.past + [game.climber]
  var tried = Tried()
  for at, climber in reverse places {
    move = @next_move(climber, edit tried) else continue
    rewinds = game.past.size - at + falls
    return if rewinds == 0 { :make(move) } else { :rewind(rewinds) }
  }

  panic("the setter's line is known from the start")
}

// Returns none if there's no way up. The finder goes first, since its lines are shorter.
fn Coach.next_move(edit self, climber: Climber, edit tried: Tried) -> Move? {
  proved require tried.is_exhausted(@wall)
  claim if result is some(move) {
    @place_of(climber) is some(at) and @known[at] == (climber, move)
  } else {
    not @wall.has_way_up(climber) and tried.is_exhausted(@wall)
  }

  if @place_of(climber) is none {
    quick = if tried.covers(climber) { none } else { finder.find_line(@wall, climber) }
    line = try (quick else explorer.find_line(@wall, climber, edit tried))
    if not @wall.is_way_up(climber, line) { panic("a search only finds lines that lead up") }
    @learn(climber, line)
  }

  @known[@place_of(climber) else panic("a climber below the top has a move to make")].1
}

fn Coach.place_of(self, climber: Climber) -> Size? {
  @known.find_where(((from, _)) => from == climber)
}
