// The record of every wall that has been attempted. This module knows nothing about files.
import bytes { Bytes }
import ./ascent { Ascent }
import ./attempt { Attempt, Progress }
import ./setter { Grade, Route }

pub data WallId { grade: Grade, seed: Int }

pub fn WallId.of(route: Route) -> WallId { WallId { grade: route.grade, seed: route.seed } }

// `attempts` counts those that have begun. `last_played` is higher for a wall that was played more
// recently. It isn't a time, since a clock can go back. A project that's given up keeps its entry,
// or its next attempt would pass for a first one and could be an ONSIGHT.
pub data Entry {
  wall: WallId,
  par: Size,
  attempts: Int,
  best: Ascent?,
  unfinished: Progress?,
  last_played: Int,
  is_given_up: Bool = false,
}

pub Entry is Bytes { is_saved = true }

// The entries are frozen because the whole logbook is copied for each key that's pressed.
pub type Logbook { entries: Map<WallId, Frozen<Entry>> = Map(), last_played: Int = 0 }
  claim every method { keeps_every_best(old self, self) }

// No wall's best ascent is lost or gets worse.
spec fn keeps_every_best(before: Logbook, after: Logbook) -> Bool {
  every wall: WallId {
    if before.best(wall) is some(was) {
      after.best(wall) is some(now) and not was.beats(now)
    } else {
      true
    }
  }
}

spec fn only_changes(wall: WallId, before: Logbook, after: Logbook) -> Bool {
  every other: WallId { other == wall or after.entry(other) == before.entry(other) }
}

pub fn Logbook.new(saved: [Entry] = []) -> Logbook {
  var book = Logbook {}
  for entry in saved {
    book.entries[entry.wall] = Frozen.of(entry)
    book.last_played = max(book.last_played, entry.last_played)
  }

  book
}

pub fn Logbook.entry(self, wall: WallId) -> Frozen<Entry>? { @entries.get(wall) }

pub fn Logbook.best(self, wall: WallId) -> Ascent? { (try @entries.get(wall)).best }

fn Logbook.attempts(self, wall: WallId) -> Int { @entries.get(wall)?.attempts else 0 }

fn Logbook.is_given_up(self, wall: WallId) -> Bool { @entries.get(wall)?.is_given_up else false }

// Call this after each move, fall, rewind or hint. Returns whether it logged a new best ascent.
pub fn Logbook.record(edit self, attempt: Attempt) -> Bool {
  require attempt.has_begun
  claim @attempts(WallId.of(attempt.game.route)) == attempt.number
  claim only_changes(WallId.of(attempt.game.route), old self, self)
  claim not @is_given_up(WallId.of(attempt.game.route))

  // An ascent is a new best if it's the wall's first or beats its best.
  claim result
    == (attempt.ascent() is some(ascent)
      and if (old self).best(WallId.of(attempt.game.route)) is some(best) {
        ascent.beats(best)
      } else {
        true
      })

  // It's then logged with the attempt's own style and moves. No best changes in any other way.
  claim every any_wall: WallId {
    if result and any_wall == WallId.of(attempt.game.route) {
      attempt.game.is_won()
        and @best(any_wall) == Ascent { style: attempt.style, moves: attempt.game.past.size }
    } else {
      @best(any_wall) == (old self).best(any_wall)
    }
  }

  wall = WallId.of(attempt.game.route)
  is_new_best = @is_new_best(wall, attempt.ascent())
  @last_played += 1
  @entries[wall] = Frozen.of(Entry {
    wall,
    par: attempt.game.route.line.size,
    attempts: attempt.number,
    best: if is_new_best { attempt.ascent() } else { @best(wall) },
    unfinished: attempt.progress(),
    last_played: @last_played,
    is_given_up: false,
  })

  is_new_best
}

fn Logbook.is_new_best(self, wall: WallId, ascent: Ascent?) -> Bool {
  made = ascent else return false
  made.beats(@best(wall) else return true)
}

// Starting over isn't playing, so the wall keeps its place.
pub fn Logbook.drop_unfinished(edit self, wall: WallId) {
  claim only_changes(wall, old self, self) and @is_given_up(wall) == (old self).is_given_up(wall)

  entry = @entries.get(wall) else return
  @entries[wall] = Frozen.of(Entry { ..entry, unfinished: none })
}

// Takes a project off the list until it's played again.
pub fn Logbook.give_up(edit self, wall: WallId) {
  require @best(wall) is none
  claim if @entry(wall) is some(left) { left.is_given_up and left.unfinished is none }
  claim only_changes(wall, old self, self)

  // It can't win back an ONSIGHT.
  claim @attempts(wall) == (old self).attempts(wall)

  entry = @entries.get(wall) else return
  @entries[wall] = Frozen.of(Entry { ..entry, unfinished: none, is_given_up: true })
}

// The attempt that a player who comes to this route is on: the unfinished one, or else the next.
// Returns none if the unfinished one breaks the rules.
pub fn Logbook.attempt_on(self, route: Route) -> Attempt? {
  // Once a wall has been attempted, a fresh attempt on it is never an ONSIGHT.
  claim if result is some(fresh) and not fresh.has_begun and @attempts(WallId.of(route)) >= 1 {
    fresh.style is not :onsight
  }

  entry = @entries.get(WallId.of(route)) else return Attempt.new(route, 1)
  progress = entry.unfinished else return Attempt.new(route, entry.attempts + 1)
  Attempt.resume(route, entry.attempts, progress)
}

// The walls that are listed, which are all but those given up.
pub fn Logbook.listed_latest_first(self) -> List<Frozen<Entry>> {
  claim every row in result { not row.is_given_up }
  claim every _, kept in @entries { kept.is_given_up or result.has(kept) }

  @entries.values().filter(entry => not entry.is_given_up).sorted_by(entry => -entry.last_played)
}
