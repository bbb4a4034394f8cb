// Playing a route: choosing a move, previewing it, making it and taking it back. This module knows
// nothing about the screen.
import ./body { Limb, Stance }
import ./climb { Climber, Fall, Hands, Move, Outcome }
import ./holds { Hold }
import ./setter { Route }

// `stuck` is a limb that was picked and has nowhere to go.
pub type Choice = nothing | stuck(Limb) | move(Move)

// A `dead_end` holds, but every move after it is a fall.
pub type Verdict = safe | dead_end | falls(Fall)

pub data Preview { stance: Stance, cost: Hands, verdict: Verdict }

// The stance that the climber was trying for, and what went wrong.
pub data Mishap { stance: Stance, cost: Hands, fall: Fall }

// `moves` are those that haven't been taken back. After a fall they end with the move that fell,
// and `climber` is still as it was before it.
pub type Game {
  pub readonly route: Route,
  pub readonly climber: Climber,
  pub readonly past: List<Climber> = [],
  pub readonly moves: List<Move> = [],
  pub readonly choice: Choice = :nothing,
  pub readonly mishap: Mishap? = none,
}
  // Nothing can be chosen after a fall or a win.
  claim if @mishap is not none or @climber.has_topped_out() { @choice is :nothing }
  // The climber only ever holds, has held, reaches for or falls from what's on the wall.
  claim @route.wall.bears(@climber.stance)
  claim every earlier in @past { @route.wall.bears(earlier.stance) }
  claim if @choice is :move(:reach(_, hold)) { @route.wall.holds.has(hold) }
  claim if @mishap is some(mishap) { @route.wall.bears(mishap.stance) }
  // Only a move that's possible is ever chosen.
  claim if @choice is :move(move) { @climber.outcome(move) is not none }
  // The moves lead from the start, through each climber in the past, to this one and any fall.
  claim @moves.size == @past.size + if @mishap is none { 0 } else { 1 }
  claim (@past.first() else @climber) == Climber.new(@route.wall.start)
  claim every move in @moves { @route.wall.has_hold_for(move) }
  claim every at, earlier in @past {
    not earlier.has_topped_out() and earlier.after(@moves[at]) == (@past.get(at + 1) else @climber)
  }
  claim if @mishap is some(mishap) { is_fall(@climber, @moves[@past.size], mishap) }
  // A game keeps to one route.
  claim every method { identical(@route, old @route) }
  // Picking, cycling, choosing and cancelling change the choice, and nothing else.
  claim every method except [commit, rewind] {
    @climber == old @climber
      and @past == old @past
      and @moves == old @moves
      and @mishap == old @mishap
  }

spec fn is_fall(climber: Climber, move: Move, mishap: Mishap) -> Bool {
  not climber.has_topped_out()
    and climber.outcome(move)
      == Outcome { stance: mishap.stance, cost: mishap.cost, ending: :fell(mishap.fall) }
}

pub fn Game.new(take route: Route) -> Game {
  claim identical(result.route, route) and result.climber == Climber.new(route.wall.start)
  claim result.past.is_empty() and result.choice is :nothing and result.mishap is none

  climber = Climber.new(route.wall.start)
  Game { route, climber }
}

// The game after these moves. Returns none if a player couldn't have made them.
pub fn Game.replay(route: Route, moves: [Move]) -> Game? {
  claim if result is some(game) { identical(game.route, route) and game.moves == moves }

  var game = Game.new(route)
  for move in moves {
    if not game.allows(move) { return none }
    game.choice = :move(move)
    game.commit()
  }

  game
}

fn Game.allows(self, move: Move) -> Bool {
  if move is :reach(_, hold) and not @route.wall.holds.has(hold) { return false }
  not @is_over() and @climber.outcome(move) is not none
}

pub fn Game.is_won(self) -> Bool {
  claim result
    == (@climber.stance.holds.left_hand.kind is :top
      and @climber.stance.holds.right_hand.kind is :top)

  // The hands are then together, on the wall's only top hold.
  claim if result {
    every hold in @route.wall.holds {
      if hold.kind is :top {
        @climber.stance.holds.left_hand == hold and @climber.stance.holds.right_hand == hold
      }
    }
  }

  @climber.has_topped_out()
}

pub fn Game.is_over(self) -> Bool { @is_won() or @mishap is not none }

pub fn Game.picked_limb(self) -> Limb? {
  match @choice {
    :stuck(limb) | :move(:reach(limb, _)) => limb
    :nothing | :move(:rest) => none
  }
}

// The holds that the picked limb can reach.
pub fn Game.targets(self) -> List<Hold> {
  limb = @picked_limb() else return []
  @route.wall.targets(@climber, limb)
}

// Aims a limb at its highest hold, or at the next one if it's already picked.
pub fn Game.pick(edit self, limb: Limb) {
  if @is_over() { return }
  if @picked_limb() == limb { return @cycle(1) }
  highest = @route.wall.targets(@climber, limb).first()
  @choice = if highest is some(hold) { :move(:reach(limb, hold)) } else { :stuck(limb) }
}

// Moves the aim down the list of targets, or up it if `steps` is negative, and wraps at the ends.
pub fn Game.cycle(edit self, steps: Int) {
  :move(:reach(limb, hold)) = @choice else return
  targets = @targets()
  index = targets.find(hold) else panic("a limb is only aimed at one of its targets")
  @choice = :move(:reach(limb, targets[(index + steps).floor_mod(targets.size)]))
}

pub fn Game.choose(edit self, move: Move) {
  require if move is :reach(limb, hold) { @route.wall.targets(@climber, limb).has(hold) }

  if not @is_over() { @choice = :move(move) }
}

pub fn Game.cancel(edit self) { @choice = :nothing }

// What `commit` would do. It's none if no move is chosen.
pub fn Game.preview(self) -> Preview? {
  claim (result is not none) == (@choice is :move(_))

  // It shows the stance, the cost and any fall that the rules give.
  claim if result is some(shown)
      and @choice is :move(move)
      and @climber.outcome(move) is some(real) {
    shown.stance == real.stance
      and shown.cost == real.cost
      and if real.ending is :fell(fall) { shown.verdict == :falls(fall) } else { true }
  }

  // A safe move finishes the route or leaves another move that holds, and a dead end does neither.
  claim if @choice is :move(move) and @climber.after(move) is some(next) {
    result?.verdict == if @can_go_on(next) { Verdict.safe } else { :dead_end }
  }

  :move(move) = @choice else return none
  outcome = try @climber.outcome(move)
  verdict: Verdict = match outcome.ending {
    :fell(fall) => :falls(fall)
    :held(next) => if @is_dead_end(next) { :dead_end } else { :safe }
  }

  Preview { stance: outcome.stance, cost: outcome.cost, verdict }
}

spec fn Game.can_go_on(self, climber: Climber) -> Bool {
  climber.has_topped_out() or any move: Move {
    @route.wall.has_hold_for(move) and climber.after(move) is not none
  }
}

fn Game.is_dead_end(self, climber: Climber) -> Bool {
  claim result == not @can_go_on(climber)

  not climber.has_topped_out() and @route.wall.moves_that_hold(climber).is_empty()
}

// Makes the chosen move, even if it's a fall.
pub fn Game.commit(edit self) {
  // Unless the preview showed a fall, there's none, and the move goes just as it was shown.
  claim if (old self).preview() is some(shown) and shown.verdict is not :falls(_) {
    @mishap is none
      and @climber.stance == shown.stance
      and @climber.grip.left == old @climber.grip.left - shown.cost.left
      and @climber.grip.right == old @climber.grip.right - shown.cost.right
  }

  // A fall that was shown happens, for the reason and with the numbers that were shown.
  claim if (old self).preview() is some(shown) and shown.verdict is :falls(fall) {
    @mishap == Mishap { stance: shown.stance, cost: shown.cost, fall }
  }

  // A move that holds adds the climber that it left to the past, and a fall changes neither.
  claim if (old self).preview() is some(shown) {
    if shown.verdict is :falls(_) {
      @past == old @past and @climber == old @climber
    } else {
      @past == old @past + [old @climber]
    }
  }

  claim if old @choice is :move(move) { @moves == old @moves + [move] }

  // Nothing happens without a preview.
  claim if (old self).preview() is none { identical(self, old self) }

  :move(move) = @choice else return
  outcome = @climber.outcome(move) else return
  @choice = :nothing
  @moves.push(move)
  match outcome.ending {
    :fell(fall) => @mishap = Mishap { stance: outcome.stance, cost: outcome.cost, fall }
    :held(next) => {
      @past.push(@climber)
      @climber = next
    }
  }
}

// Takes back the last move, whether it held or fell.
pub fn Game.rewind(edit self) {
  claim @choice is :nothing and @mishap is none
  claim @moves == (old @moves)[..max((old @moves).size - 1, 0)]
  claim if old @mishap is none and not (old @past).is_empty() {
    @past + [@climber] == old @past
  } else {
    @past == old @past and @climber == old @climber
  }

  @choice = :nothing
  _ = @moves.pop()
  if @mishap is not none {
    @mishap = none
  } else if @past.pop() is some(earlier) {
    @climber = earlier
  }
}

// What a player can do, apart from rewinding.
type Action = pick(Limb) | cycle(Int) | choose(Move) | cancel | commit

// However many moves are made, with whatever choices between them, one rewind for each move and one
// for a fall put everything back as it was.
fn rewinding_undoes_any_play(start: Game, actions: [Action]) -> ProofOnly<Bool> {
  require start.mishap is none
  claim result

  var game = copy start
  for action in actions {
    invariant has_come_from(game, start)

    match action {
      :pick(limb) => game.pick(limb)
      :cycle(steps) => game.cycle(steps)
      :choose(move) => game.choose(move)
      :cancel => game.cancel()
      :commit => game.commit()
    }
  }

  if game.mishap is not none { game.rewind() }
  while game.past.size > start.past.size {
    invariant has_come_from(game, start) and game.mishap is none

    game.rewind()
  }

  game.cancel()
  proof_only(identical(game, Game { ..start, choice: :nothing }))
}

spec fn has_come_from(game: Game, start: Game) -> Bool {
  identical(game.route, start.route)
    and start.past.is_prefix_of(game.past)
    and start.moves.is_prefix_of(game.moves)
    and start.climber == (game.past.get(start.past.size) else game.climber)
}

// On any route, the game offers each move of the setter's line in turn, and making them wins it.
fn every_route_can_be_won(route: Route) -> Bool {
  claim result

  var game = Game.new(route)
  for at, move in route.line {
    invariant identical(game.route, route) and game.mishap is none
    invariant route.wall.leads_up(game.climber, route.line[at..])

    if game.is_won() { return true }
    if move is :reach(limb, hold) and not route.wall.targets(game.climber, limb).has(hold) {
      return false
    }

    game.choose(move)
    game.commit()
  }

  game.is_won()
}

// The route and the moves decide the holds, the grip, any fall and all that there is to rewind.
pub proof fn moves_decide_the_game(one: Game, other: Game) {
  require identical(one.route, other.route) and one.moves == other.moves
  claim one.climber == other.climber and one.past == other.past and one.mishap == other.mishap

  places_agree(one, other, min(one.past.size, other.past.size))
}

proof fn places_agree(one: Game, other: Game, count: Int) {
  require identical(one.route, other.route) and one.moves == other.moves
  require 0 <= count <= one.past.size and count <= other.past.size
  claim every at in 0..count { one.past[at] == other.past[at] }
  claim (one.past.get(count) else one.climber) == (other.past.get(count) else other.climber)

  if count > 0 { places_agree(one, other, count - 1) }
}
