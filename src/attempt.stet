// One attempt at a wall: a game, with the style that it has earned so far. The game and the coach
// can only be changed from here, so no fall, rewind or hint goes unmarked.
import ./ascent { Ascent, Style }
import ./body { Limb }
import ./climb { Move }
import ./coach { Coach, Hint }
import ./game { Game }
import ./setter { Route }

pub type Attempt {
  pub readonly game: Game,
  pub readonly number: Int,
  pub readonly style: Style,
  pub readonly has_begun: Bool = false,
  coach: Coach,
}
  claim is_possible(@style, @number, @game)
  claim @has_begun or (@game.moves.is_empty() and @style.is_clean)

// Only a first attempt is an ONSIGHT, only a later one is a REDPOINT, and neither has a fall.
fn is_possible(style: Style, number: Int, game: Game) -> Bool {
  match style {
    :onsight => number == 1 and game.mishap is none
    :redpoint => number > 1 and game.mishap is none
    :dogged | :aided => number >= 1
  }
}

pub fn Attempt.new(take route: Route, number: Int) -> Attempt {
  require number >= 1
  claim identical(result.game, Game.new(route))
  claim result.number == number and not result.has_begun

  coach = Coach.new(route)
  style: Style = if number == 1 { :onsight } else { :redpoint }
  Attempt { game: Game.new(route), number, style, coach }
}

pub fn Attempt.is_unfinished(self) -> Bool { @has_begun and not @game.is_won() }

// All that's needed to come back to an unfinished attempt, apart from its wall and its number.
pub data Progress { style: Style, moves: List<Move> }

// Returns none unless the attempt is unfinished.
pub fn Attempt.progress(self) -> Progress? {
  if @is_unfinished() { Progress { style: @style, moves: @game.moves } } else { none }
}

// Returns none if no player could have left this attempt unfinished.
pub fn Attempt.resume(route: Route, number: Int, progress: Progress) -> Attempt? {
  game = try Game.replay(route, progress.moves)
  if game.is_won() or not is_possible(progress.style, number, game) { return none }
  Attempt { game, number, style: progress.style, has_begun: true, coach: Coach.new(route) }
}

// Returns none unless the climber is at the top.
pub fn Attempt.ascent(self) -> Ascent? {
  if @game.is_won() { Ascent { style: @style, moves: @game.moves.size } } else { none }
}

// Goes back to the ground for the next attempt, if this one has begun.
pub fn Attempt.start_over(edit self) {
  claim if old @has_begun {
    identical(@game, Game.new(old @game.route)) and @number == old @number + 1 and not @has_begun
  } else {
    identical(self, old self)
  }

  if @has_begun { self = Attempt.new(@game.route, @number + 1) }
}

pub fn Attempt.pick(edit self, limb: Limb) { @game.pick(limb) }

pub fn Attempt.cycle(edit self, steps: Int) { @game.cycle(steps) }

pub fn Attempt.choose(edit self, move: Move) {
  // allow(slow-guard): checking a reach costs no more than picking a limb, and a rest is free.
  @game.choose(move)
}

pub fn Attempt.cancel(edit self) { @game.cancel() }

pub fn Attempt.commit(edit self) {
  if @game.choice is not :move(_) { return }
  @game.commit()
  @has_begun = true
  if @game.mishap is not none and @style.is_clean { @style = :dogged }
}

pub fn Attempt.rewind(edit self) {
  if not @game.moves.is_empty() and @style.is_clean { @style = :dogged }
  @game.rewind()
}

// Previews the hinted move, if the hint is one. Returns none at the top, where there's no hint.
pub fn Attempt.take_hint(edit self) -> Hint? {
  hint = try @coach.hint(@game)
  (@style, @has_begun) = (:aided, true)
  match hint {
    // allow(slow-guard): it checks once for each hint that the move is one the keys offer, which
    // costs no more than picking a limb.
    :make(move) => @game.choose(move)
    :rewind(_) => @game.cancel()
  }

  hint
}

type Action = pick(Limb) | cycle(Int) | choose(Move) | cancel | commit | rewind | hint

// Whatever a player does, the style is the one that an onlooker would give, who sees only the game
// and the hints. The attempt begins with its first move, fall or hint.
fn style_is_what_was_earned(route: Route, number: Int, actions: [Action]) -> Bool {
  require number >= 1
  claim result

  var attempt = Attempt.new(route, number)
  var has_moved = false, had_setback = false, had_hint = false
  for action in actions {
    moves_before = attempt.game.moves.size
    match action {
      :pick(limb) => attempt.pick(limb)
      :cycle(steps) => attempt.cycle(steps)
      :choose(move) => attempt.choose(move)
      :cancel => attempt.cancel()
      :commit => attempt.commit()
      :rewind => attempt.rewind()
      :hint => if attempt.take_hint() is not none { had_hint = true }
    }

    if attempt.game.moves.size > moves_before { has_moved = true }
    if attempt.game.moves.size < moves_before or attempt.game.mishap is not none {
      had_setback = true
    }
  }

  attempt.number == number
    and attempt.has_begun == (has_moved or had_hint)
    and attempt.style == earned_style(number == 1, had_setback, had_hint)
}

// A setback is a fall or a rewind.
table earned_style(is_first: Bool, had_setback: Bool, had_hint: Bool) -> Style {
  true  | false | false => :onsight
  false | false | false => :redpoint
  _     | true  | false => :dogged
  _     | _     | true  => :aided
}

// A climb that's resumed is exactly as it was left, apart from any preview.
pub proof fn resuming_restores_the_climb(left: Attempt) {
  claim if left.progress() is some(progress)
      and Attempt.resume(left.game.route, left.number, progress) returns some(back) {
    back.number == left.number and back.style == left.style and back.game.moves == left.game.moves
  }
}
