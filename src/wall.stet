// A wall of holds, and what it means to climb it.
import ./body { Limb, Stance }
import ./climb { Climber, Move }
import ./holds { Hold }

// The size is in cm.
pub data Wall { width: Int, height: Int, holds: List<Hold>, start: Stance }

// The holds that this limb can move to, whether or not the move ends in a fall, highest first.
pub fn Wall.targets(self, climber: Climber, limb: Limb) -> List<Hold> {
  @holds
    .filter(hold => climber.outcome(:reach(limb, hold)) is not none)
    .sorted_by(hold => (-hold.at.y, hold.at.x))
}

// Each move that doesn't end in a fall, with the climber that it leaves.
pub fn Wall.safe_moves(self, climber: Climber) -> List<(Move, Climber)> {
  var found = List<(Move, Climber)>()
  if climber.after(:rest) is some(rested) { found.push((:rest, rested)) }
  for limb in Limb.all {
    for hold in @holds {
      move: Move = :reach(limb, hold)
      if climber.after(move) is some(next) { found.push((move, next)) }
    }
  }

  found
}

// Plays a line of moves from the start, and says whether it gets to the top without a fall.
pub fn Wall.is_climbed_by(self, line: [Move]) -> Bool {
  var climber = Climber.new(@start)
  for move in line {
    if move is :reach(_, hold) and not @holds.has(hold) { return false }
    climber = climber.after(move) else return false
  }

  climber.has_topped_out()
}
