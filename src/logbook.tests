import random
import ./ascent { Style }
import ./body { Limb }
import ./climb
import ./fixtures { short_route }

fn Logbook.visit(self, route: Route) -> Attempt {
  @attempt_on(route) else panic("only real attempts were logged")
}

// A plain model of one wall, from README.md's rules for styles and the logbook. It keeps every
// ascent.
data Model {
  ended: Int = 0,
  has_begun: Bool = false,
  had_setback: Bool = false,
  had_hint: Bool = false,
  ascents: List<Ascent> = [],
}

fn Model.style(self) -> Style {
  if @had_hint { return :aided }
  if @had_setback { :dogged } else if @ended == 0 { :onsight } else { :redpoint }
}

fn Model.best(self) -> Ascent? {
  order: List<Style> = [:onsight, :redpoint, :dogged, :aided]
  @ascents.min_by(each => (order.find(each.style) else panic("that's every style"), each.moves))
}

fn Model.end_attempt(edit self) {
  if @has_begun { self = Model { ended: @ended + 1, ascents: @ascents } }
}

test "random play on three walls matches a plain model, and each climb waits as it was left" (
  seed: Int,
) {
  routes = [short_route(0, :easy), short_route(1, :easy), short_route(0, :hard)]
  var rng = random.new(seed), book = Logbook.new(), models = List.filled(3, Model {})
  var left = routes.map(route => book.visit(route)), listed = List<WallId>()
  for _ in 0..30 {
    at = rng.below(3)
    wall = WallId.of(routes[at])
    edit model = models[at]
    var attempt = book.visit(routes[at])
    if left[at].game.is_won() {
      model.end_attempt()
      expect attempt.game.moves.is_empty()
    } else {
      expect attempt.game == left[at].game
    }

    for _ in 0..rng.below(8) {
      before = attempt.game.moves.size
      var has_hint = false
      match rng.below(13) {
        0 => {
          if attempt.is_unfinished() { book.drop_unfinished(wall) }
          attempt.start_over()
          model.end_attempt()
          continue
        }
        1 => has_hint = attempt.take_hint() is not none
        2 | 3 => attempt.rewind()
        4 if model.ascents.is_empty() => {
          book.give_up(wall)
          attempt = book.visit(routes[at])
          model.end_attempt()
          listed.retain(other => other != wall)
          continue
        }
        else => {
          attempt.pick(Limb.all[rng.below(4)])
          attempt.commit()
        }
      }

      attempt.cancel()
      if not has_hint and attempt.game.moves.size == before { continue }
      listed.retain(other => other != wall)
      listed.insert(0, wall)
      model.has_begun = true
      if has_hint { model.had_hint = true }
      if attempt.game.moves.size < before or attempt.game.mishap is not none {
        model.had_setback = true
      }

      earlier_best = model.best()
      if attempt.game.is_won() {
        model.ascents.push(Ascent { style: model.style(), moves: attempt.game.past.size })
      }

      expect book.record(attempt) == (model.best() != earlier_best)
    }

    expect attempt.number == model.ended + 1 and attempt.style == model.style()
    expect book.best(wall) == model.best()
    expect book.listed_latest_first().map(entry => entry.wall) == listed
    left[at] = attempt
  }
}

test "an attempt that no player could have left isn't resumed" {
  route = short_route()
  to_a_fall = List.filled(15, climb.Move.rest)
  expect Attempt.resume(route, 1, Progress { style: :dogged, moves: to_a_fall }) is not none
  (number, progress) = each(
    (1, Progress { style: :dogged, moves: to_a_fall + [:rest] }),
    (1, Progress { style: :onsight, moves: to_a_fall }),
    (1, Progress { style: :onsight, moves: route.line }),
    (2, Progress { style: :onsight, moves: [:rest] }),
  )

  expect Attempt.resume(route, number, progress) is none
}

test "hints lead to the top, even if I leave the wall after each one" {
  set_time_limit(120s)
  route = setter.set_route(each(1..=2), :moderate)
  var rng = random.new(each(0..4)), book = Logbook.new()
  var attempt = book.visit(route)
  for _ in 0..6 {
    attempt.pick(Limb.all[rng.below(4)])
    attempt.commit()
  }

  var hinted_from = List<climb.Climber>()
  while attempt.take_hint() is some(hint) {
    if hint is :make(_) {
      expect not hinted_from.has(attempt.game.climber)
      hinted_from.push(attempt.game.climber)
      attempt.commit()
    } else {
      attempt.rewind()
    }

    _ = book.record(attempt)
    if not attempt.game.is_won() { attempt = book.visit(route) }
  }
}
