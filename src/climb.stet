// What a move does to the climber. The preview, the game and the route finder all get their answers
// from `outcome_in`, so there's just one set of rules.
import ./body { Limb, Limbs, Stance }
import ./holds { Hold }

pub const full_grip = 100

// The hands carry this much load even in perfect balance on perfect footholds.
const base_load = 20

// What a rest gives back to a hand on a big hold. Each cm of lean takes one off.
const best_recovery = 35

pub type Move = reach(Limb, Hold) | rest

// A value for each hand.
pub data Hands { left: Int, right: Int }

pub type Climber { pub readonly stance: Stance, pub readonly grip: Hands }
  // A climber who's on the wall has some grip left in each hand.
  claim 0 < @grip.left <= full_grip and 0 < @grip.right <= full_grip

pub type Fall = slipped(limb: Limb) | fingers_gave_out(hand: Limb)

pub fn Fall.limb(self) -> Limb {
  match self {
    :slipped(limb) | :fingers_gave_out(limb) => limb
  }
}

pub type Ending = held(Climber) | fell(Fall)

// `cost` is the grip that each hand loses, which is negative if it recovers.
pub data Outcome { stance: Stance, cost: Hands, ending: Ending }

pub fn Climber.new(stance: Stance) -> Climber {
  Climber { stance, grip: Hands { left: full_grip, right: full_grip } }
}

pub fn Climber.has_topped_out(self) -> Bool {
  @stance.holds.left_hand.kind is :top and @stance.holds.right_hand.kind is :top
}

spec fn is_past_limit(stance: Stance, limb: Limb) -> Bool {
  stance.holds.of(limb).kind.max_lean is some(limit) and not (-limit <= stance.lean() <= limit)
}

spec fn is_slipping(stance: Stance) -> Bool {
  is_past_limit(stance, :left_hand)
    or is_past_limit(stance, :right_hand)
    or is_past_limit(stance, :left_foot)
    or is_past_limit(stance, :right_foot)
}

// Returns none if the move isn't possible at all, as when the hold is out of reach.
pub fn Climber.outcome(self, move: Move) -> Outcome? {
  // A move that holds ends where it said, and costs what it said.
  claim if result is some(outcome) and outcome.ending is :held(after) {
    after.stance == outcome.stance
      and after.grip.left == @grip.left - outcome.cost.left
      and after.grip.right == @grip.right - outcome.cost.right
  }

  // It moves the one limb that was chosen, and no other.
  claim if result is some(outcome) {
    outcome.stance.holds == match move {
      :reach(limb, hold) => @stance.holds.replacing(limb, hold)
      :rest => @stance.holds
    }
  }

  // A fall is never blamed on fingers that had grip to spare.
  claim if result is some(outcome) and outcome.ending is :fell(:fingers_gave_out(hand)) {
    (hand is :left_hand and outcome.cost.left >= @grip.left)
      or (hand is :right_hand and outcome.cost.right >= @grip.right)
  }

  // A limb that's said to have slipped was past its hold's limit of lean.
  claim if result is some(outcome) and outcome.ending is :fell(:slipped(limb)) {
    is_past_limit(outcome.stance, limb)
  }

  // A move holds just when no limb is past its limit, and both hands can pay with grip to spare.
  claim if result is some(outcome) {
    (outcome.ending is :held(_))
      == (not is_slipping(outcome.stance)
        and outcome.cost.left < @grip.left
        and outcome.cost.right < @grip.right)
  }

  // A rest is always possible, and so is a reach to any other hold that the body can settle on.
  claim (result is not none) == match move {
    :reach(limb, hold) => hold != @stance.holds.of(limb)
      and body.settle(@stance.holds.replacing(limb, hold)) is not none
    :rest => true
  }

  @outcome_in(try stance_after(@stance, move), move)
}

fn Climber.outcome_in(self, stance: Stance, move: Move) -> Outcome {
  (left, right) = (hand_cost(stance, move, :left_hand), hand_cost(stance, move, :right_hand))
  cost = Hands {
    left: max(left, @grip.left - full_grip),
    right: max(right, @grip.right - full_grip),
  }

  grip = Hands { left: @grip.left - cost.left, right: @grip.right - cost.right }
  ending: Ending = if slipping_limb(stance) is some(limb) {
    :fell(:slipped(limb))
  } else if grip.left <= 0 {
    :fell(:fingers_gave_out(:left_hand))
  } else if grip.right <= 0 {
    :fell(:fingers_gave_out(:right_hand))
  } else {
    :held(Climber { stance, grip })
  }

  Outcome { stance, cost, ending }
}

// Returns the climber after this move, or none if it's impossible or ends in a fall.
pub fn Climber.after(self, move: Move) -> Climber? {
  claim if @outcome(move)?.ending is some(:held(next)) { result == next } else { result is none }

  :held(climber) = (try @outcome(move)).ending else return none
  climber
}

// The same as `after`, for a caller who knows where the move ends, which is the slow part.
pub fn Climber.after_ending_in(self, stance: Stance, move: Move) -> Climber? {
  proved require stance_after(@stance, move) == stance
  claim result == @after(move)

  :held(climber) = @outcome_in(stance, move).ending else return none
  climber
}

// Where a move ends, whatever the climber's grip. Returns none if it isn't possible.
pub fn stance_after(from: Stance, move: Move) -> Stance? {
  :reach(limb, hold) = move else return from
  if hold == from.holds.of(limb) { return none }
  body.settle(from.holds.replacing(limb, hold))
}

fn slipping_limb(stance: Stance) -> Limb? {
  lean = stance.lean().abs()
  for limb in Limb.all {
    if stance.holds.of(limb).kind.max_lean is some(limit) and lean > limit { return limb }
  }

  none
}

// What a move that ends in this stance takes from one hand.
fn hand_cost(stance: Stance, move: Move, hand: Limb) -> Int {
  kind = stance.holds.of(hand).kind
  lean = stance.lean().abs()
  if move is :rest and kind.is_big and lean < best_recovery { return lean - best_recovery }

  // A hand takes half of the load, or all of it while the other hand is reaching.
  halves = if move is :reach(moving, _) and moving.is_hand and moving != hand { 2 } else { 1 }
  footing = stance.holds.left_foot.kind.footing + stance.holds.right_foot.kind.footing
  load = base_load + footing + 2 * lean
  strain = kind.strain else panic("a stance only has hands on holds that they can use")
  (load * strain * halves).ceil_div(40)
}

// Two climbers with the same grip both rest, or both move the same limb. The one who ends up
// leaning further out is never the better for it.
pub proof fn leaning_never_helps(one: Climber, one_move: Move, other: Climber, other_move: Move) {
  require one.grip == other.grip and moved_limb(one_move) == moved_limb(other_move)
  claim if one.outcome(one_move) returns some(near)
      and other.outcome(other_move) returns some(far) {
    near.stance.lean().abs() > far.stance.lean().abs() or is_no_better(far, near)
  }
}

// With the feet on the same kinds of hold, a hand pays at least as much on the same kind. If both
// hands are on the same kinds, a fall is still a fall.
spec fn is_no_better(far: Outcome, near: Outcome) -> Bool {
  (a, b) = (far.stance.holds, near.stance.holds)
  if a.left_foot.kind != b.left_foot.kind or a.right_foot.kind != b.right_foot.kind { return true }
  is_left_alike = a.left_hand.kind == b.left_hand.kind
  is_right_alike = a.right_hand.kind == b.right_hand.kind
  (not is_left_alike or far.cost.left >= near.cost.left)
    and (not is_right_alike or far.cost.right >= near.cost.right)
    and (not (is_left_alike and is_right_alike and near.ending is :fell(_))
      or far.ending is :fell(_))
}

spec fn moved_limb(move: Move) -> Limb? {
  if move is :reach(limb, _) { limb } else { none }
}

pub spec fn Climber.is_as_fresh_as(self, other: Climber) -> Bool {
  @stance == other.stance and @grip.left >= other.grip.left and @grip.right >= other.grip.right
}

// A move that holds for a tired climber holds for a fresher one, who is then still as fresh.
pub proof fn more_grip_never_hurts(fresh: Climber, tired: Climber, move: Move) {
  require fresh.is_as_fresh_as(tired)
  claim if tired.after(move) is some(next) {
    fresh.after(move) is some(fresher) and fresher.is_as_fresh_as(next)
  }
}

// No move is free: a hand always tires, unless it rests on a big hold with less than 35 cm of lean.
pub proof fn only_a_rest_spares_a_hand(climber: Climber, move: Move) {
  claim if climber.outcome(move) returns some(outcome) {
    is_fair(move, outcome.stance, :left_hand, climber.grip.left, outcome.cost.left)
      and is_fair(move, outcome.stance, :right_hand, climber.grip.right, outcome.cost.right)
  }
}

spec fn is_fair(move: Move, stance: Stance, hand: Limb, grip: Int, cost: Int) -> Bool {
  lean = stance.lean().abs()
  if move is :rest and stance.holds.of(hand).kind.is_big and lean < 35 {
    grip - cost == min(grip + 35 - lean, 100)
  } else {
    cost > 0
  }
}

// Resting in balance never tires a hand that's on a big hold, and gives a tired one some grip back.
// The claims above go by the lean that a move ends with, and would let a rest shift the hips. Only
// this one goes by the lean that the climber has before it.
pub proof fn big_holds_give_a_rest(climber: Climber) {
  require climber.stance.lean() == 0
  claim if climber.outcome(:rest) returns rest {
    rest is some(outcome)
      and is_rested(climber.stance.holds.left_hand, climber.grip.left, outcome.cost.left)
      and is_rested(climber.stance.holds.right_hand, climber.grip.right, outcome.cost.right)
  }
}

spec fn is_rested(hold: Hold, grip: Int, cost: Int) -> Bool {
  not hold.kind.is_big or cost < 0 or (cost == 0 and grip == full_grip)
}
