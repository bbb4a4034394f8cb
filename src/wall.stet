// A wall of holds, and what it means to climb it.
import ./body { Limb, Stance }
import ./climb { Climber, Move }
import ./holds { Hold }

// The size is in cm.
pub data Wall { width: Int, height: Int, holds: List<Hold>, start: Stance }

// Whether both hands and both feet are on holds of this wall.
pub spec fn Wall.bears(self, stance: Stance) -> Bool {
  @holds.has(stance.holds.left_hand)
    and @holds.has(stance.holds.right_hand)
    and @holds.has(stance.holds.left_foot)
    and @holds.has(stance.holds.right_foot)
}

pub spec fn Wall.has_one_top(self) -> Bool {
  any top in @holds {
    every hold in @holds { (hold.kind is :top) == (hold == top) }
  }
}

// Whether the climb starts on this wall's own holds, and has just one place to finish.
pub fn Wall.is_well_set(self) -> Bool {
  claim result == (@bears(@start) and @has_one_top())

  top = @holds.first_where(hold => hold.kind is :top) else return false
  @holds.all(hold => hold.kind is not :top or hold == top)
    and Limb.all.all(limb => @holds.has(@start.holds.of(limb)))
}

// The holds that this limb can move to, whether or not the move ends in a fall, highest first.
pub fn Wall.targets(self, climber: Climber, limb: Limb) -> List<Hold> {
  claim every hold in result {
    @holds.has(hold) and climber.outcome(:reach(limb, hold)) is not none
  }

  claim every hold in @holds {
    result.has(hold) or climber.outcome(:reach(limb, hold)) is none
  }

  @holds
    .filter(hold => climber.outcome(:reach(limb, hold)) is not none)
    .sorted_by(hold => (-hold.at.y, hold.at.x))
}

// Each move that's possible from this stance, even if it's a fall, with the stance that it ends in.
pub fn Wall.moves_from(self, from: Stance) -> List<(Move, Stance)> {
  claim @are_moves_from(from, result)

  var found: List<(Move, Stance)> = [(:rest, from)]
  for limbs_done, limb in Limb.all {
    invariant every (move, to) in found {
      @has_hold_for(move) and climb.stance_after(from, move) == to
    }

    invariant is_listed(found, from, :rest)
    invariant every tried: Limb {
      every hold in @holds {
        Int(tried) >= limbs_done or is_listed(found, from, :reach(tried, hold))
      }
    }

    for at, hold in @holds {
      invariant every tried in @holds[..at] { is_listed(found, from, :reach(limb, tried)) }

      move: Move = :reach(limb, hold)
      if climb.stance_after(from, move) is some(to) { found.push((move, to)) }
    }
  }

  found
}

pub spec fn Wall.are_moves_from(self, from: Stance, moves: [(Move, Stance)]) -> Bool {
  (every (move, to) in moves { @has_hold_for(move) and climb.stance_after(from, move) == to })
    and every move: Move { not @has_hold_for(move) or is_listed(moves, from, move) }
}

spec fn is_listed(moves: [(Move, Stance)], from: Stance, move: Move) -> Bool {
  if climb.stance_after(from, move) is some(to) { moves.has((move, to)) } else { true }
}

// Each move that doesn't end in a fall, even if it's a dead end, with the climber that it leaves.
pub fn Wall.moves_that_hold(self, climber: Climber) -> List<(Move, Climber)> {
  claim @are_moves_that_hold(climber, result)

  @moves_that_hold_among(climber, @moves_from(climber.stance))
}

// The same, for a caller who has kept the moves from this climber's stance.
pub fn Wall.moves_that_hold_among(
  self,
  climber: Climber,
  moves: [(Move, Stance)],
) -> List<(Move, Climber)> {
  proved require @are_moves_from(climber.stance, moves)
  claim @are_moves_that_hold(climber, result)

  moves.filter_map(((move, to)) => (move, try climber.after_ending_in(to, move)))
}

pub spec fn Wall.are_moves_that_hold(self, climber: Climber, moves: [(Move, Climber)]) -> Bool {
  (every (move, next) in moves { @has_hold_for(move) and climber.after(move) == next })
    and every move: Move {
      if @has_hold_for(move) and climber.after(move) is some(next) {
        moves.has((move, next))
      } else {
        true
      }
    }
}

pub spec fn Wall.leads_up(self, climber: Climber, line: [Move]) -> Bool {
  move = line.first() else return climber.has_topped_out()
  @has_hold_for(move) and climber.after(move) is some(next) and @leads_up(next, line[1..])
}

// Whether any moves at all take this climber to the top.
pub spec fn Wall.has_way_up(self, climber: Climber) -> Bool {
  any line: List<Move> { @leads_up(climber, line) }
}

pub spec fn Wall.has_hold_for(self, move: Move) -> Bool {
  if move is :reach(_, hold) { @holds.has(hold) } else { true }
}

pub fn Wall.is_climbed_by(self, line: [Move]) -> Bool {
  claim result == @leads_up(Climber.new(@start), line)

  @is_way_up(Climber.new(@start), line)
}

// Plays a line of moves, and says whether it gets to the top without a fall.
pub fn Wall.is_way_up(self, from: Climber, line: [Move]) -> Bool {
  claim result == @leads_up(from, line)

  var climber = from
  for at, move in line {
    invariant @leads_up(climber, line[at..]) == @leads_up(from, line)

    if move is :reach(_, hold) and not @holds.has(hold) { return false }
    climber = climber.after(move) else return false
  }

  climber.has_topped_out()
}
