// Saves each change to the logbook as it's made. After any trouble it lets go of the logbook for
// good, so the player climbs on and nothing more is written.
import io
import ./attempt { Attempt }
import ./location
import ./logbook { Logbook, WallId }
import ./setter { Route }
import ./storage
import ./trouble { Trouble }
import ./wall_file

pub type Keeper = logging(book: Logbook, folder: storage.Folder) | not_logging(Trouble)

// Hold the lock for as long as the keeper is used.
pub fn Keeper.open() -> (Keeper, io.Lock?) {
  {
    (book, folder, lock) = storage.open(location.find())
    return (:logging(book, folder), lock)
  } catch trouble {
    return (:not_logging(trouble), none)
  }
}

// Call this after each move, fall, rewind or hint. Returns whether it made a new best ascent.
pub fn Keeper.record(edit self, attempt: Attempt) -> Bool {
  :logging(book, _) = edit self else return false
  is_new_best = book.record(attempt)
  @save(WallId.of(attempt.game.route))
  is_new_best
}

pub fn Keeper.drop_unfinished(edit self, wall: WallId) {
  :logging(book, _) = edit self else return
  book.drop_unfinished(wall)
  @save(wall)
}

pub fn Keeper.give_up(edit self, wall: WallId) {
  :logging(book, _) = edit self else return
  book.give_up(wall)
  @save(wall)
}

fn Keeper.save(edit self, wall: WallId) {
  :logging(book, folder) = edit self else return
  entry = book.entry(wall) else panic("a wall is logged as soon as an attempt on it begins")
  folder.save(entry) catch trouble { self = :not_logging(trouble) }
}

pub fn Keeper.attempt_on(edit self, route: Route) -> Attempt {
  if self is :logging(book, _) {
    if book.attempt_on(route) is some(attempt) { return attempt }
    self = :not_logging(:damaged(wall_file.name(WallId.of(route))))
  }

  Attempt.new(route, 1)
}

// The wall in the list's first row, if its attempt is unfinished.
pub fn Keeper.waiting_wall(self) -> WallId? {
  :logging(book, _) = self else return none
  entries = book.listed_latest_first()
  last = try entries.first()
  if last.unfinished is none { none } else { last.wall }
}
