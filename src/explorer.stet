// Looks for a way up a wall, by a search that misses none. It can take longer than the finder, and
// its lines wander more.
import ./body { Stance }
import ./climb { Climber, Hands, Move }
import ./finder
import ./wall { Wall }

// The climbers whose moves have all been tried, by their stance.
pub type Tried { grips: Map<Stance, List<Hands>> }

pub fn Tried.new() -> Tried { Tried { grips: Map() } }

// More grip never hurts, so trying a climber also covers any who's more tired in the same stance.
pub fn Tried.covers(self, climber: Climber) -> Bool {
  grips = @grips.get(climber.stance) else return false
  grips.any(grip => grip.left >= climber.grip.left and grip.right >= climber.grip.right)
}

fn Tried.add(edit self, climber: Climber) {
  claim every other: Climber {
    @covers(other) == ((old self).covers(other) or climber.is_as_fresh_as(other))
  }

  @grips.get_or_insert(climber.stance, []).push(climber.grip)
}

// Whether no climber who's covered is at the top, or has a move to one who isn't covered.
pub spec fn Tried.is_exhausted(self, wall: Wall) -> Bool { misses_nothing(wall, self, []) }

// A climber to try. `last` has the place in the trail of the one before, and the move from there.
type Lead { climber: Climber, promise: Int, last: (Size, Move)? }

// Grip counts for more than it does to the finder, so that a stance is seldom tried again with
// fresher hands. With a weight of 2 or 20, the slowest searches take several times as long.
fn Lead.new(climber: Climber, last: (Size, Move)?) -> Lead {
  Lead { climber, promise: finder.height(climber) + 6 * finder.total_grip(climber), last }
}

fn is_better(one: Lead, other: Lead) -> Bool { one.promise > other.promise }

// Returns moves that take the climber to the top. If there are none, `tried` can be passed to
// another search, which then doesn't repeat this one's work.
pub fn find_line(wall: Wall, start: Climber, edit tried: Tried) -> List<Move>? {
  proved require tried.is_exhausted(wall)
  claim if result is none { not wall.has_way_up(start) and tried.is_exhausted(wall) }

  // On a false trail, the same stances are tried many times over, each with another grip.
  var moves_from = Map<Stance, List<(Move, Stance)>>()
  var leads = Heap<Lead>(), trail = List<Lead>()
  leads.push(Lead(start, none), is_better)
  while leads.pop(is_better) is some(lead) {
    invariant is_met(tried, leads.items(), start) and misses_nothing(wall, tried, leads.items())
    invariant every from, moves in moves_from { wall.are_moves_from(from, moves) }

    if lead.climber.has_topped_out() { return line_to(lead, trail) }
    if tried.covers(lead.climber) { continue }
    stance = lead.climber.stance
    moves = moves_from.get_or_insert_by(stance, () => wall.moves_from(stance))
    try_moves(wall, lead, moves, trail.size, edit tried, edit leads)
    trail.push(lead)
  }

  prove every line: List<Move> { not wall.leads_up(start, line) } by {
    no_line_leads_up(wall, tried, start, line)
  }

  none
}

// Replaces the lead at this place in the trail with one for each of its moves that isn't covered.
fn try_moves(
  wall: Wall,
  lead: Lead,
  possible: [(Move, Stance)],
  place: Size,
  edit tried: Tried,
  edit leads: Heap<Lead>,
) {
  proved require wall.are_moves_from(lead.climber.stance, possible)
    and not lead.climber.has_topped_out()
  proved require misses_nothing(wall, tried, leads.items() + [lead])
  claim misses_nothing(wall, tried, leads.items())
  claim every climber: Climber {
    if is_met(old tried, (old leads).items() + [lead], climber) {
      is_met(tried, leads.items(), climber)
    }
  }

  tried.add(lead.climber)
  moves = wall.moves_that_hold_among(lead.climber, possible)
  for at, (move, next) in moves {
    invariant every (_, done) in moves[..at] { is_met(tried, leads.items(), done) }

    if not tried.covers(next) { leads.push(Lead(next, (place, move)), is_better) }
  }

  prove every climber: Climber {
    if is_met(old tried, (old leads).items() + [lead], climber) {
      is_met(tried, leads.items(), climber)
    }
  }

  prove every other: Climber {
    if lead.climber.is_as_fresh_as(other) { are_moves_met(wall, tried, leads.items(), other) }
  } by {
    prove every move: Move { is_move_met(wall, tried, leads.items(), other, move) } by {
      climb.more_grip_never_hurts(lead.climber, other, move)
    }
  }
}

fn line_to(end: Lead, trail: [Lead]) -> List<Move> {
  var line = List<Move>(), last = end.last
  while last is some((from, move)) {
    line.push(move)
    last = trail[from].last
  }

  line.reversed()
}

// A climber is met if one who's as fresh has been tried, or is waiting to be.
spec fn is_met(tried: Tried, leads: [Lead], climber: Climber) -> Bool {
  tried.covers(climber) or any lead in leads { lead.climber.is_as_fresh_as(climber) }
}

spec fn is_move_met(wall: Wall, tried: Tried, leads: [Lead], climber: Climber, move: Move) -> Bool {
  next = climber.after(move) else return true
  not wall.has_hold_for(move) or is_met(tried, leads, next)
}

spec fn are_moves_met(wall: Wall, tried: Tried, leads: [Lead], climber: Climber) -> Bool {
  every move: Move { is_move_met(wall, tried, leads, climber, move) }
}

spec fn misses_nothing(wall: Wall, tried: Tried, leads: [Lead]) -> Bool {
  every climber: Climber {
    if tried.covers(climber) {
      not climber.has_topped_out() and are_moves_met(wall, tried, leads, climber)
    }
  }
}

// Once the leads have run out, a line stays among covered climbers, and none of them is at the top.
proof fn no_line_leads_up(wall: Wall, tried: Tried, climber: Climber, line: [Move]) {
  require tried.is_exhausted(wall) and tried.covers(climber)
  claim not wall.leads_up(climber, line)

  if line.first() is some(move) and wall.has_hold_for(move) and climber.after(move) is some(next) {
    no_line_leads_up(wall, tried, next, line[1..])
  }
}
