// Plays out the last move on the screen. It's only a picture: the game has already moved on, so
// keys never have to wait for it.
import ./body { Stance }
import ./game { Game }
import ./pose { Pose }

pub const tick = 30ms
const fall_ticks = 10

// How far the climber drops before the rope catches, in cm.
const rope_slack = 110

pub type Motion { from: Stance, ticks: Size = 0 }

// Call this just before the game's stance changes.
pub fn Motion.leaving(game: Game) -> Motion { Motion { from: destination(game) } }

fn destination(game: Game) -> Stance { game.mishap?.stance else game.climber.stance }

pub fn Motion.is_playing(self, game: Game) -> Bool {
  @ticks < pose.steps + if game.mishap is none { 0 } else { fall_ticks }
}

pub fn Motion.advance(edit self) { @ticks += 1 }

// The figure makes the move, and then drops if it was a fall.
pub fn Motion.figure(self, game: Game) -> Pose {
  // Unless the climber has fallen, the figure comes to rest in the climber's stance.
  claim if game.mishap is none and not @is_playing(game) { result.shows(game.climber.stance) }

  // On the way there, the limbs that stay put never leave their holds.
  claim if game.mishap is none { result.keeps_shared_holds(@from, game.climber.stance) }

  to = destination(game)
  figure = pose.between(@from, to, min(@ticks, pose.steps))
  if game.mishap is none { return figure }

  falling = (@ticks - pose.steps).clamp(0, fall_ticks)
  to_ground = min(to.holds.left_foot.at.y, to.holds.right_foot.at.y)
  figure.lowered(min(rope_slack * falling * falling / (fall_ticks * fall_ticks), to_ground))
}
