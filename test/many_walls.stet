// Logs 5,000 walls, each with an unfinished attempt, and times the built program's keys there.
import io
import /src/attempt { Progress }
import /src/climb { Move }
import /src/logbook { Entry, WallId }
import /src/wall_file
import ./running { Running }

const end_key = "\x1b[F"

fn main() {
  io.make_folders("one-hold")
  for seed in 1..=5000 {
    wall = WallId { grade: :easy, seed }
    unfinished = Progress { style: :dogged, moves: List.filled(40, Move.rest) }
    entry = Entry { wall, par: 22, attempts: 3, best: none, unfinished, last_played: 5001 - seed }
    io.save("one-hold/{wall_file.name(wall)}", wall_file.encode(entry), durable: false)
  }

  var run = Running.start("{running.program()}", rows: 21)
  run.press("", "Attempt 3, DOGGED", limit: 60s)
  run.press("f\r", "41 moves")
  run.press("l", "Walls topped: 0")
  run.press("d", "Give up easy wall 1?")
  run.press("\rd", "Give up easy wall 2?")
  run.press("q{end_key}", " 5000 ")
  run.press("\r", "Wall 5000, easy")
  io.save("one-hold/easy_5000.wall", "changed")
  run.press("f\r", "Not logged: logbook has changed")
  run.press("l", "easy_5000.wall")
  run.press("qq", "To climb this wall again: --grade easy --seed 5000")
  run.expect_clean_exit()
}
