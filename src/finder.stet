// Looks for a way up a wall, by a beam search. It can miss a line that exists, and the one that it
// finds is short but may not be the shortest.
import ./body { Limb, Limbs }
import ./climb { Climber, Move }
import ./holds { Hold }
import ./wall { Wall }

// How many of the most promising climbers are kept after each move.
const beam_width = 40

// The search gives up after this many moves that get no climber any higher.
const patience = 12

// A climber in the beam, with the moves that led there.
type Candidate { climber: Climber, line: List<Move> }

type Step { from: Size, move: Move, climber: Climber }

// Returns moves that take the climber to the top, with more than `reserve` grip left in each hand
// all the way.
pub fn find_line(wall: Wall, start: Climber, reserve: Int = 0) -> List<Move>? {
  var beam: List<Candidate> = [Candidate { climber: start, line: [] }]
  var freshest = Map<Limbs<Hold>, Int>(), highest = height(start), stalled = 0
  while stalled < patience {
    if beam.first_where(candidate => candidate.climber.has_topped_out()) is some(winner) {
      return winner.line
    }

    var next = List<Candidate>()
    stalled += 1
    for step in best_steps_first(wall, beam, reserve) {
      if next.size == beam_width { break }

      // A stance is only worth another visit with fresher hands.
      holds = step.climber.stance.holds
      if freshest.get(holds) is some(grip) and grip >= total_grip(step.climber) { continue }
      freshest[holds] = total_grip(step.climber)
      next.push(Candidate { climber: step.climber, line: beam[step.from].line + [step.move] })
      if height(step.climber) > highest { (highest, stalled) = (height(step.climber), 0) }
    }

    beam = next
  }

  none
}

fn best_steps_first(wall: Wall, beam: [Candidate], reserve: Int) -> List<Step> {
  var steps = List<Step>()
  for from, candidate in beam {
    for (move, climber) in wall.moves_that_hold(candidate.climber) {
      if min(climber.grip.left, climber.grip.right) > reserve {
        steps.push(Step { from, move, climber })
      }
    }
  }

  steps.sort_by(step => (not step.climber.has_topped_out(), -promise(step.climber)))
  steps
}

// Grip counts for enough that a good rest keeps its place in the beam beside a move upward.
fn promise(climber: Climber) -> Int { height(climber) + 2 * total_grip(climber) }

pub fn height(climber: Climber) -> Int { Limb.all.sum(limb => climber.stance.holds.of(limb).at.y) }

pub fn total_grip(climber: Climber) -> Int { climber.grip.left + climber.grip.right }
