// Giving up a project, and what later evenings then find.
import server/scenarios
import ../keyboard { down, esc }
import ../screens
import ./evening {
  Evening, climb_and_quit, easy_project, hard_1, hard_project, line, longest_seed, moderate_project,
  on_new_machine,
}

with scenarios

// Leaves the logbook open over moderate 1, with hard 1 chosen, above easy 1.
fn Evening.with_two_projects() -> Evening {
  climb_and_quit("f")
  climb_and_quit("f", hard_1)
  run = Evening.start("-g moderate -s 1")
  expect run.rows_after("l") == [hard_project, easy_project]
  run
}

fn Evening.rows_after(self, keys: Str) -> List<Text> { screens.logbook_rows(@press(keys))[1..] }

test "a project is kept unless I agree, and d does nothing on the wall" {
  set_time_limit(120s)
  on_new_machine(() => {
    run = Evening.with_two_projects()
    for refusal in [esc, "q"] {
      run.press("d", ["Give up hard wall 1?"])
      expect run.rows_after(refusal) == [hard_project, easy_project]
    }

    wall = run.press("\r", ["Wall 1, hard", " 1 move,"])
    expect run.grips() == [98, 97] and run.press("d") == wall and run.press("\r") == wall
  })
}

test "a project stays given up after a kill, and its next attempt is no ONSIGHT" {
  set_time_limit(120s)
  on_new_machine(() => {
    first = Evening.with_two_projects()
    expect first.rows_after("d\r") == [easy_project]
    first.process.signal(:kill)
    second = Evening.start("")
    second.press("", ["Wall 1, easy", " 1 move,"])
    expect second.grips() == [96, 97] and second.logbook()[1..] == [easy_project]
    second.quit()

    third = Evening.start(hard_1)
    third.press("usf{esc}", [" 0 moves", "Attempt 2, REDPOINT"])
    expect third.logbook()[1..] == [easy_project]
    third.climb("f")
    third.process.signal(:kill)
    expect Evening.start().logbook()[1..] == ["hard 1 2 37 project unfinished", easy_project]
  })
}

test "with every project given up, the list is empty and the next wall is random" {
  set_time_limit(120s)
  on_new_machine(() => {
    run = Evening.with_two_projects()
    expect run.rows_after("{down}d\r") == [hard_project]
    empty = run.press("d\r", ["No walls to list."])
    expect run.press("d") == empty
    run.press(esc, ["Wall 1, moderate", " 0 moves"])
    run.quit()
    Evening.start("").press("", [", easy", " 0 moves", "Attempt 1, ONSIGHT"])
  })
}

test "giving up a project leaves the other rows, and the climb that I'm on" {
  set_time_limit(120s)
  on_new_machine(() => {
    run = Evening.with_two_projects()
    run.press(esc)
    left = run.climb("f", ["Wall 1, moderate", " 1 move,"])
    expect run.rows_after("l") == [moderate_project, hard_project, easy_project]
    expect run.rows_after("{down}d\r") == [moderate_project, easy_project]
    run.press("d", ["Give up easy wall 1?"])
    expect run.press("q{esc}") == left and run.grips() == [98, 97]
  })
}

test "a wall that I've topped can't be given up, even with an unfinished attempt" {
  on_new_machine(() => {
    run = Evening.start()
    run.climb("{line} sf")
    refusal = run.press("ld", ["Only a project can be given up."])
    rows: List<Text> = [
      "Walls topped: 1 Hardest clean: easy",
      "easy 1 2 22 ONSIGHT in 18 unfinished",
    ]
    expect not refusal.contains("Give up") and screens.logbook_rows(refusal) == rows
    run.press("\r", ["Wall 1, easy", " 1 move,"])
    expect run.logbook() == rows
  })
}

test "the list's keys, and the question about the longest seed, fit at 80 by 21" {
  on_new_machine(() => {
    climb_and_quit("r", longest_seed)
    run = Evening.start()
    expect screens.dialog_rows(run.press("l")).last()
      == "↑ ↓ PgUp PgDn choose a wall Enter opens it d gives it up Esc closes"
    expect not run.press("d", ["Give up moderate wall -9223372036854775808?"]).contains("…")
  })
}
