// The state of a run, and what the player can do to the attempt and the logbook. The attempt can
// only be changed from here, so no move, rewind or hint goes unsaved.
import ./attempt { Attempt }
import ./body { Limb }
import ./climb { Move }
import ./game { Game }
import ./help
import ./keeper { Keeper }
import ./listing { Listing }
import ./logbook { WallId }
import ./motion { Motion }
import ./panel
import ./setter { Route }
import ./trouble { Trouble }

pub type Dialog =
  | help(help.Page)
  | new_wall
  | start_over
  | logbook(list: Listing, asking_about: WallId?)
  | not_logged(Trouble)

// `looking_at` is a height that the player has paged to. It and `notice` only last until the next
// key.
pub type App {
  pub readonly attempt: Attempt,
  pub readonly keeper: Keeper,
  is_new_best: Bool = false,
  pub motion: Motion,
  pub notice: Text = "",
  pub looking_at: F64? = none,
  pub dialog: Dialog? = none,
}

pub fn App.new(take keeper: Keeper, route: Route) -> App {
  attempt = keeper.attempt_on(route)
  App { motion: Motion.leaving(attempt.game), attempt, keeper }
}

pub fn App.open(edit self, wall: WallId) {
  self = App.new(@keeper, setter.set_route(wall.seed, wall.grade))
}

pub fn App.game(self) -> read Game { @attempt.game }

pub fn App.standing(self) -> panel.Standing {
  match @keeper {
    :logging(book, _) => {
      unbeaten = if @is_new_best { none } else { book.best(WallId.of(@game().route)) }
      :logged(@attempt.number, @attempt.style, unbeaten)
    }
    :not_logging(trouble) => :not_logged(trouble)
  }
}

pub fn App.show_logbook(edit self, selected: Size = 0) {
  @dialog = match @keeper {
    :logging(book, _) => :logbook(Listing.new(book, selected), none)
    :not_logging(trouble) => :not_logged(trouble)
  }
}

pub fn App.pick(edit self, limb: Limb) { @attempt.pick(limb) }

pub fn App.cycle(edit self, steps: Int) { @attempt.cycle(steps) }

pub fn App.choose(edit self, move: Move) { @attempt.choose(move) }

pub fn App.cancel(edit self) { @attempt.cancel() }

pub fn App.commit(edit self) {
  if @game().preview() is none { return }
  @motion = Motion.leaving(@game())
  @attempt.commit()
  @record()
}

pub fn App.rewind(edit self) {
  @motion = Motion.leaving(@game())
  has_moves = not @game().moves.is_empty()
  @attempt.rewind()
  if has_moves { @record() }
}

pub fn App.ask_for_hint(edit self) {
  @notice = match @attempt.take_hint() else return {
    :make(_) => "Hint: this leads to the top."
    :rewind(moves) => "Hint: rewind {moves.with_noun("move", "moves")}."
  }

  @record()
}

pub fn App.start_over(edit self) {
  if @attempt.is_unfinished() { @keeper.drop_unfinished(WallId.of(@game().route)) }
  @return_to_ground()
}

pub fn App.give_up(edit self, wall: WallId) {
  @keeper.give_up(wall)
  if wall == WallId.of(@game().route) { @return_to_ground() }
}

fn App.return_to_ground(edit self) {
  @attempt.start_over()
  @motion = Motion.leaving(@game())
}

// A key's handler runs before the next frame is painted, so the screen never gets ahead of the
// save.
fn App.record(edit self) { @is_new_best = @keeper.record(@attempt) }
