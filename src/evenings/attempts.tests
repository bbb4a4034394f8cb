// Best ascents, unfinished attempts, and which wall an evening begins on.
import server/scenarios
import ../keyboard { ctrl_c, down, esc }
import ./evening {
  Evening, climb_and_quit, hard_1, line, longest_seed, nothing_topped, on_new_machine,
  press_and_quit, saved_files,
}

with scenarios

test "an ONSIGHT isn't beaten by a shorter REDPOINT" {
  on_new_machine(() => {
    run = Evening.start()
    run.press("usf{esc}")
    expect run.logbook() == [nothing_topped]
    run.climb("r {line}", ["TOPPED OUT! ONSIGHT", "You took 19 moves", "New best"])
    run.press("s", [" 0 moves"])
    top = run.climb(line, ["Attempt 2,", "TOPPED OUT! REDPOINT", "You took 18 moves"])
    expect not top.contains("New best") and top.contains("Best: ONSIGHT in 19")
    expect run.grips() == [17, 42]
    expect run.logbook() == ["Walls topped: 1 Hardest clean: easy", "easy 1 2 22 ONSIGHT in 19"]
    expect saved_files().keys() == ["/me/.local/share/one-hold/easy_1.wall"]
  })
}

test "better style is a new best, and so are fewer moves, but a tie isn't" {
  on_new_machine(() => {
    run = Evening.start()
    run.press("h{esc}")
    run.climb(line, ["TOPPED OUT! AIDED", "You took 18 moves"])
    expect run.logbook() == ["Walls topped: 1 Hardest clean: none", "easy 1 1 22 AIDED in 18"]
    run.climb("sr {line}", ["TOPPED OUT! REDPOINT", "You took 19 moves", "New best"])
    run.climb("s{line}", ["TOPPED OUT! REDPOINT", "You took 18 moves", "New best"])
    expect not run.climb("s{line}", ["TOPPED OUT!", "Attempt 4,"]).contains("New best")
  })
}

test "a rewind from the top reopens the attempt, and its ascent stays logged" {
  on_new_machine(() => {
    first = Evening.start()
    first.climb(line, ["TOPPED OUT! ONSIGHT"])
    first.press("u", ["17 moves", "Attempt 1, DOGGED"])
    expect first.logbook()[1..] == ["easy 1 1 22 ONSIGHT in 18 unfinished"]
    expect not first.climb("f", ["TOPPED OUT! DOGGED"]).contains("New best")
    first.quit()
    run = Evening.start()
    run.press("", [" 0 moves", "Attempt 2, REDPOINT"])
    expect run.logbook()[1..] == ["easy 1 1 22 ONSIGHT in 18"]
  })
}

test "opening the wall that I've just topped puts me on the ground" {
  on_new_machine(() => {
    run = Evening.start()
    run.climb(line, ["TOPPED OUT!"])
    run.press("l\r", ["Wall 1, easy", " 0 moves", "Attempt 2, REDPOINT"])
    expect run.grips() == [100, 100]
  })
}

test "a move that's only previewed isn't saved" {
  on_new_machine(() => {
    expect press_and_quit("f\rj").contains("Right hand to")
    run = Evening.start("")
    run.press("", ["Wall 1, easy", " 1 move,", "Attempt 1, ONSIGHT", "Pick a hand"])
    expect run.grips() == [96, 97]
  })
}

test "a hint is saved, though the move that it previews isn't" {
  on_new_machine(() => {
    press_and_quit("h")
    Evening.start("").press("", ["Wall 1, easy", " 0 moves", "Attempt 1, AIDED", "Pick a hand"])
  })
}

test "a fall outlasts a kill or Ctrl-C, with every move to rewind" {
  is_killed = each(true, false)
  on_new_machine(() => {
    first = Evening.start()
    fall = first.climb("f vvv", ["Your right foot slipped"])
    if is_killed { first.process.signal(:kill) } else { first.press(ctrl_c) }
    run = Evening.start("")
    expect run.press("", ["Wall 1, easy", "Attempt 1, DOGGED"]) == fall
    run.press("u", [" 1 move,"])
    expect run.grips() == [96, 97]
    run.press("u", [" 0 moves", "Attempt 1, DOGGED"])
    run.climb(line)
    expect run.logbook()[1..] == ["easy 1 1 22 DOGGED in 18"]
  })
}

test "an attempt waits until I agree to start over" {
  on_new_machine(() => {
    first = Evening.start()
    first.climb("f")
    left = first.press("s{esc}", [" 1 move,", "Attempt 1, ONSIGHT"])
    first.quit()
    run = Evening.start()
    expect run.screen() == left and run.grips() == [96, 97]
    ground = run.press("s\r", [" 0 moves", "Attempt 2, REDPOINT"])
    expect run.grips() == [100, 100] and run.logbook() == [nothing_topped, "easy 1 1 22 project"]
    run.process.signal(:kill)
    expect Evening.start().screen() == ground
  })
}

test "each wall keeps its own attempt, and only playing changes their order" {
  set_time_limit(120s)
  on_new_machine(() => {
    climb_and_quit("f")
    run = Evening.start(hard_1)
    run.press("", ["Attempt 1, ONSIGHT"])
    run.climb("f")
    expect run.grips() == [98, 97]
    [_, hard, easy] = run.logbook() else panic("two walls were played")
    expect hard.starts_with("hard 1 1 ") and hard.ends_with(" project unfinished")
    expect easy == "easy 1 1 22 project unfinished"
    run.press("l{down}\r", ["Wall 1, easy", " 1 move,", "Attempt 1, ONSIGHT"])
    expect run.grips() == [96, 97] and run.logbook()[1..] == [hard, easy]
    run.press("u")
    expect run.logbook()[1..] == [easy, hard]
  })
}

test "the longest seed can be read in full at 80 by 21" {
  on_new_machine(() => {
    run = Evening.start(longest_seed)
    screen = run.climb("r", ["Wall -9223372036854775808,", "moderate", "Attempt 1, ONSIGHT"])
    expect not screen.contains("…")
    expect run.logbook()[1..] == ["moderate -9223372036854775808 1 24 project unfinished"]
  })
}

// A random seed is never negative.
test "a wall is random unless there are no options and the last one is unfinished" {
  (last_keys, options) = each(("r\r", "-g easy"), ("r\rs\r", ""), ("h\r".repeat(40), ""))
  on_new_machine(() => {
    climb_and_quit("r", "-s -1")
    press_and_quit(last_keys, "-s -2")
    screen = Evening.start(options).press("", [", easy", " 0 moves", "Attempt 1, ONSIGHT"])
    expect not screen.contains("Wall -")
  })
}

test "a wall is random if the first row that's still listed isn't unfinished" {
  on_new_machine(() => {
    climb_and_quit("r", "-s -1")
    press_and_quit("r\rs\r", "-s -2")
    press_and_quit("r\rld\rq", "-s -3")
    expect not Evening.start("").press("", [", easy", " 0 moves"]).contains("Wall -")
  })
}
