// Types into the built program, PROGRAM, on a terminal of its own, and checks what it draws.
//
// It times the slowest hint that's known, and follows it to the top. Then it asks for a random wall
// of the hardest grade, climbs that by the hints, and quits. A failure prints the screen, which has
// the wall's seed.
import ./running { Running }

// Only the slowest hint is held to the usual limit, since setting a wall can take longer.
const long = 60s

fn main() {
  var run = Running.start("{running.program()} --grade extreme --seed 203", rows: 24)
  run.press("", "One Hold at a Time", limit: long)
  run.press("ffff\rfffff\rr\r", "3 moves", limit: long)
  run.press("h", "Hint: this leads to the top.")
  run.press("h\n".repeat(200), "TOPPED OUT", limit: long)
  run.press("w5", " 0 moves", limit: long)
  run.press("", ", extreme", limit: long)
  run.press("h\r".repeat(200), "TOPPED OUT", limit: long)
  run.press("q", "To climb this wall again: --grade extreme --seed ", limit: long)
  run.expect_clean_exit()
}
