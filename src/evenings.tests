// These tests run the real main on a simulated machine, where it's quit, killed and started again.
import file_details
import io
import extra/tui
import server/scenarios { HostProcess }
import ./keyboard { ctrl_c, down, esc }
import ./main
import ./screens

const line = "v n f j v n j v f n j vv n f v n j f"
const easy_1 = "-g easy -s 1"
const hard_1 = "-g hard -s 1"
const longest_seed = "-g moderate -s -9223372036854775808"
const nothing_topped = "Walls topped: 0 Hardest clean: none"

// One running copy, on the smallest terminal.
type Evening { process: HostProcess }

fn Evening.start(options: Str = easy_1) -> Evening {
  process = scenarios.start_command(options, has_terminal: true)
  process.resize(80, 21)
  scenarios.wait(1s)
  Evening { process }
}

fn Evening.screen(self) -> Text {
  var pane = tui.Pane.new(80, 21, 0)
  _ = pane.push(@process.terminal_output().bytes)
  pane.frame(0).text()
}

// Types the keys, and expects the screen then to show each of the texts.
fn Evening.press(self, keys: Str, texts: [Str] = []) -> ignorable Text {
  @process.type_text(keys)
  scenarios.wait(1s)
  screen = @screen()
  for text in texts { expect screen.contains(text) }
  screen
}

fn Evening.climb(self, groups: Str, texts: [Str] = []) -> ignorable Text {
  @press(keyboard.moves(groups), texts)
}

fn Evening.grips(self) -> List<Int> { screens.shown_grips(@screen()) }

fn Evening.logbook(self) -> List<Text> {
  rows = screens.logbook_rows(@press("l"))
  @press(esc)
  rows
}

fn Evening.quit(self) {
  @process.type_text("q")
  expect @process.wait_for_exit(1s) == 0
}

fn saved_files() -> Map<Text, List<u8>> {
  scenarios.main_host().edit_disk((edit disk) => copy disk.files)
}

// Runs the scene on a machine that has the program, and nothing saved.
fn on_new_machine(environment: [Str] = ["HOME=/me"], scene: fn()) {
  scenarios.run(main.main, autostart: false, settings: environment, scene)
}

test "an ONSIGHT isn't beaten by a shorter REDPOINT" with scenarios {
  on_new_machine(() => {
    run = Evening.start()
    run.press("usf{esc}")
    expect run.logbook() == [nothing_topped]
    run.climb("r {line}", ["TOPPED OUT! ONSIGHT", "You took 19 moves", "New best"])
    run.press("s", [" 0 moves"])
    top = run.climb(line, ["Attempt 2,", "TOPPED OUT! REDPOINT", "You took 18 moves"])
    expect not top.contains("New best") and top.contains("Best: ONSIGHT in 19")
    expect run.grips() == [17, 42]
    expect run.logbook() == ["Walls topped: 1 Hardest clean: easy", "easy 1 2 22 ONSIGHT in 19"]
    expect saved_files().keys() == ["/me/.local/share/one-hold/easy_1.wall"]
  })
}

test "better style is a new best, and so are fewer moves, but a tie isn't" with scenarios {
  on_new_machine(() => {
    run = Evening.start()
    run.press("h{esc}")
    run.climb(line, ["TOPPED OUT! AIDED", "You took 18 moves"])
    expect run.logbook() == ["Walls topped: 1 Hardest clean: none", "easy 1 1 22 AIDED in 18"]
    run.climb("sr {line}", ["TOPPED OUT! REDPOINT", "You took 19 moves", "New best"])
    run.climb("s{line}", ["TOPPED OUT! REDPOINT", "You took 18 moves", "New best"])
    expect not run.climb("s{line}", ["TOPPED OUT!", "Attempt 4,"]).contains("New best")
  })
}

test "a fall outlasts a kill or Ctrl-C, with every move to rewind" with scenarios {
  is_killed = each(true, false)
  on_new_machine(() => {
    first = Evening.start()
    fall = first.climb("f vvv", ["Your right foot slipped"])
    if is_killed { first.process.signal(:kill) } else { first.press(ctrl_c) }
    run = Evening.start("")
    expect run.press("", ["Wall 1, easy", "Attempt 1, DOGGED"]) == fall
    run.press("u", [" 1 move,"])
    expect run.grips() == [96, 97]
    run.press("u", [" 0 moves", "Attempt 1, DOGGED"])
    run.climb(line)
    expect run.logbook()[1..] == ["easy 1 1 22 DOGGED in 18"]
  })
}

test "an attempt waits until I agree to start over" with scenarios {
  on_new_machine(() => {
    first = Evening.start()
    first.climb("f")
    left = first.press("s{esc}", [" 1 move,", "Attempt 1, ONSIGHT"])
    first.quit()
    run = Evening.start()
    expect run.screen() == left and run.grips() == [96, 97]
    ground = run.press("s\r", [" 0 moves", "Attempt 2, REDPOINT"])
    expect run.grips() == [100, 100] and run.logbook() == [nothing_topped, "easy 1 1 22 project"]
    run.process.signal(:kill)
    expect Evening.start().screen() == ground
  })
}

test "a rewind from the top reopens the attempt, and its ascent stays logged" with scenarios {
  on_new_machine(() => {
    first = Evening.start()
    first.climb(line, ["TOPPED OUT! ONSIGHT"])
    first.press("u", ["17 moves", "Attempt 1, DOGGED"])
    expect first.logbook()[1..] == ["easy 1 1 22 ONSIGHT in 18 unfinished"]
    expect not first.climb("f", ["TOPPED OUT! DOGGED"]).contains("New best")
    first.quit()
    run = Evening.start()
    run.press("", [" 0 moves", "Attempt 2, REDPOINT"])
    expect run.logbook()[1..] == ["easy 1 1 22 ONSIGHT in 18"]
  })
}

test "each wall keeps its own attempt, and only playing changes their order" with scenarios {
  set_time_limit(120s)
  on_new_machine(() => {
    climb_and_quit("f")
    run = Evening.start(hard_1)
    run.press("", ["Attempt 1, ONSIGHT"])
    run.climb("f")
    expect run.grips() == [98, 97]
    [_, hard, easy] = run.logbook() else panic("two walls were played")
    expect hard.starts_with("hard 1 1 ") and hard.ends_with(" project unfinished")
    expect easy == "easy 1 1 22 project unfinished"
    run.press("l{down}\r", ["Wall 1, easy", " 1 move,", "Attempt 1, ONSIGHT"])
    expect run.grips() == [96, 97] and run.logbook()[1..] == [hard, easy]
    run.press("u")
    expect run.logbook()[1..] == [easy, hard]
  })
}

test "a logbook that's in use or damaged is left untouched, and I can still climb" with scenarios {
  set_time_limit(120s)
  on_new_machine(() => {
    first = Evening.start()
    first.climb("f")
    second = Evening.start(hard_1)
    second.press("", ["Not logged: logbook is in use"])
    expect not second.climb("f").contains("Attempt") and second.grips() == [98, 97]
    first.climb("r", ["Attempt 1, ONSIGHT"])
    first.quit()
    second.climb("r", ["Not logged"])
    second.quit()
    third = Evening.start()
    expect third.logbook() == [nothing_topped, "easy 1 1 22 project unfinished"]
    third.quit()

    for path in saved_files().keys() { scenarios.write_file(path, "junk") }
    junk = saved_files()
    run = Evening.start()
    run.press("", ["Not logged: logbook is damaged"])
    run.climb(line, ["TOPPED OUT!"])
    run.quit()
    expect saved_files() == junk
  })
}

test "the longest seed can be read in full at 80 by 21" with scenarios {
  on_new_machine(() => {
    run = Evening.start(longest_seed)
    screen = run.climb("r", ["Wall -9223372036854775808,", "moderate", "Attempt 1, ONSIGHT"])
    expect not screen.contains("…")
    expect run.logbook()[1..] == ["moderate -9223372036854775808 1 24 project unfinished"]
  })
}

// A random seed is never negative.
test "a wall is random unless there are no options and the last one is unfinished" with scenarios {
  (last_keys, options) = each(("r\r", "-g easy"), ("r\rs\r", ""), ("h\r".repeat(40), ""))
  on_new_machine(() => {
    climb_and_quit("r", "-s -1")
    press_and_quit(last_keys, "-s -2")
    screen = Evening.start(options).press("", [", easy", " 0 moves", "Attempt 1, ONSIGHT"])
    expect not screen.contains("Wall -")
  })
}

const easy_project = "easy 1 1 22 project unfinished"
const moderate_project = "moderate 1 1 22 project unfinished"
const hard_project = "hard 1 1 37 project unfinished"

// Leaves the logbook open over moderate 1, with hard 1 chosen, above easy 1.
fn Evening.with_two_projects() -> Evening {
  climb_and_quit("f")
  climb_and_quit("f", hard_1)
  run = Evening.start("-g moderate -s 1")
  expect run.rows_after("l") == [hard_project, easy_project]
  run
}

fn Evening.rows_after(self, keys: Str) -> List<Text> { screens.logbook_rows(@press(keys))[1..] }

test "a project is kept unless I agree, and d does nothing on the wall" with scenarios {
  set_time_limit(120s)
  on_new_machine(() => {
    run = Evening.with_two_projects()
    for refusal in [esc, "q"] {
      run.press("d", ["Give up hard wall 1?"])
      expect run.rows_after(refusal) == [hard_project, easy_project]
    }

    wall = run.press("\r", ["Wall 1, hard", " 1 move,"])
    expect run.grips() == [98, 97] and run.press("d") == wall and run.press("\r") == wall
  })
}

test "a project stays given up after a kill, and its next attempt is no ONSIGHT" with scenarios {
  set_time_limit(120s)
  on_new_machine(() => {
    first = Evening.with_two_projects()
    expect first.rows_after("d\r") == [easy_project]
    first.process.signal(:kill)
    second = Evening.start("")
    second.press("", ["Wall 1, easy", " 1 move,"])
    expect second.grips() == [96, 97] and second.logbook()[1..] == [easy_project]
    second.quit()

    third = Evening.start(hard_1)
    third.press("usf{esc}", [" 0 moves", "Attempt 2, REDPOINT"])
    expect third.logbook()[1..] == [easy_project]
    third.climb("f")
    third.process.signal(:kill)
    expect Evening.start().logbook()[1..] == ["hard 1 2 37 project unfinished", easy_project]
  })
}

test "with every project given up, the list is empty and the next wall is random" with scenarios {
  set_time_limit(120s)
  on_new_machine(() => {
    run = Evening.with_two_projects()
    expect run.rows_after("{down}d\r") == [hard_project]
    empty = run.press("d\r", ["No walls to list."])
    expect run.press("d") == empty
    run.press(esc, ["Wall 1, moderate", " 0 moves"])
    run.quit()
    Evening.start("").press("", [", easy", " 0 moves", "Attempt 1, ONSIGHT"])
  })
}

test "giving up a project leaves the other rows, and the climb that I'm on" with scenarios {
  set_time_limit(120s)
  on_new_machine(() => {
    run = Evening.with_two_projects()
    run.press(esc)
    left = run.climb("f", ["Wall 1, moderate", " 1 move,"])
    expect run.rows_after("l") == [moderate_project, hard_project, easy_project]
    expect run.rows_after("{down}d\r") == [moderate_project, easy_project]
    run.press("d", ["Give up easy wall 1?"])
    expect run.press("q{esc}") == left and run.grips() == [98, 97]
  })
}

test "a wall that I've topped can't be given up, even with an unfinished attempt" with scenarios {
  on_new_machine(() => {
    run = Evening.start()
    run.climb("{line} sf")
    refusal = run.press("ld", ["Only a project can be given up."])
    rows: List<Text> = [
      "Walls topped: 1 Hardest clean: easy",
      "easy 1 2 22 ONSIGHT in 18 unfinished",
    ]
    expect not refusal.contains("Give up") and screens.logbook_rows(refusal) == rows
    run.press("\r", ["Wall 1, easy", " 1 move,"])
    expect run.logbook() == rows
  })
}

test "the list's keys, and the question about the longest seed, fit at 80 by 21" with scenarios {
  on_new_machine(() => {
    climb_and_quit("r", longest_seed)
    run = Evening.start()
    expect screens.dialog_rows(run.press("l")).last()
      == "↑ ↓ PgUp PgDn choose a wall Enter opens it d gives it up Esc closes"
    expect not run.press("d", ["Give up moderate wall -9223372036854775808?"]).contains("…")
  })
}

test "a wall is random if the first row that's still listed isn't unfinished" with scenarios {
  on_new_machine(() => {
    climb_and_quit("r", "-s -1")
    press_and_quit("r\rs\r", "-s -2")
    press_and_quit("r\rld\rq", "-s -3")
    expect not Evening.start("").press("", [", easy", " 0 moves"]).contains("Wall -")
  })
}

test "a relative XDG_DATA_HOME counts as unset, and a logbook there is left alone" with scenarios {
  data_home = each("data", "~/x")
  stray = "{data_home}/one-hold/easy_1.wall"
  setting = "XDG_DATA_HOME={data_home}"
  on_new_machine(["HOME=/me", setting], () => {
    scenarios.write_file(stray, "junk")
    expect climb_and_quit(line).contains("TOPPED OUT! ONSIGHT")
    Evening.start().press("", ["Attempt 2, REDPOINT"])
    expect saved_files().keys() == [stray, "/me/.local/share/one-hold/easy_1.wall"]
    expect scenarios.read_file(stray) == "junk"
  })
}

test "with a relative XDG_DATA_HOME and no HOME, nothing is logged" with scenarios {
  on_new_machine(["XDG_DATA_HOME=data"], () => {
    Evening.start().climb("f", ["Not logged: HOME isn't set"])
    expect saved_files().is_empty()
  })
}

const folder: Path = "/me/.local/share/one-hold"
const aside: Path = "/me/.local/share/old"
const onsight_row = "easy 1 1 22 ONSIGHT in 18"
const what_to_do = "To log again, quit and move that file out of the one-hold folder."

// Does something to the machine's files, as the player would in a shell.
fn in_shell(commands: fn() fails io.Error) {
  scenarios.main_host().run_function(() => commands() catch e { panic("the shell said {e}") })
}

// A whole evening. Returns the screen as it was just before the quit.
fn press_and_quit(keys: Str, options: Str = easy_1) -> ignorable Text {
  run = Evening.start(options)
  screen = run.press(keys)
  run.quit()
  screen
}

fn climb_and_quit(groups: Str, options: Str = easy_1) -> ignorable Text {
  press_and_quit(keyboard.moves(groups), options)
}

test "a stray file, a short one or a link is named, and moving it out mends it" with scenarios {
  set_time_limit(120s)
  (fault, name, reason) = each(
    ("stray", "easy_1 (copy).wall", "logbook is damaged"),
    ("short", "hard_1.wall", "logbook is damaged"),
    ("link", "hard_1.wall", "can't read logbook"),
  )

  on_new_machine(() => {
    climb_and_quit(line)
    climb_and_quit("f", hard_1)
    in_shell(() => match fault {
      "stray" => io.copy_file("{folder}/easy_1.wall", "{folder}/{name}")
      "short" => io.save("{folder}/{name}", io.read("{folder}/{name}")[..5])
      else => {
        io.rename("{folder}/hard_1.wall", "/me/hard_1.wall")
        file_details.make_symlink("/me/hard_1.wall", "{folder}/hard_1.wall")
      }
    })

    before = saved_files()
    run = Evening.start()
    run.climb("f", ["Not logged: {reason}"])
    run.press("l", [name, what_to_do])
    run.press(esc)
    run.quit()
    expect saved_files() == before
    in_shell(() => io.rename("{folder}/{name}", aside))
    expect Evening.start().logbook().has(onsight_row)
  })
}

test "the longest name of a bad file can be read in full at 80 by 21" with scenarios {
  name = "x".repeat(250) + ".wall"
  on_new_machine(() => {
    scenarios.write_file("{folder.display()}/{name}", "junk")
    run = Evening.start()
    wall = run.press("", ["Not logged: logbook is damaged"])
    expect screens.dialog_rows(run.press("l", [what_to_do])).join("").contains(name)
    expect run.press(esc) == wall
  })
}

const changed = "Not logged: logbook has changed"
const onsight_logbook: List<Text> = ["Walls topped: 1 Hardest clean: easy", onsight_row]

fn back_up() {
  climb_and_quit(line)
  in_shell(() => io.rename(folder, aside))
}

fn restore() {
  in_shell(() => io.copy_file("{aside}/easy_1.wall", "{folder}/easy_1.wall"))
}

test "a backup that's restored before my first move or hint is kept" with scenarios {
  set_time_limit(120s)
  is_hint = each(false, true)
  on_new_machine(() => {
    back_up()
    run = Evening.start()
    restore()
    restored = saved_files()
    if is_hint {
      run.press("h", [changed])
    } else {
      run.climb("f", [changed, " 1 move,"])
      expect run.grips() == [96, 97]
      expect not run.press("l", ["easy_1.wall"]).contains(what_to_do)
      run.press(esc)
      run.climb("j", [changed, " 2 moves"])
      expect run.grips() == [88, 94]
    }

    run.quit()
    expect saved_files() == restored
    next = Evening.start()
    next.press("", ["Attempt 2, REDPOINT"])
    expect next.logbook() == onsight_logbook
  })
}

test "a rewind, starting over and giving up all keep a restored backup" with scenarios {
  set_time_limit(120s)
  keys = each("u", "s\r", "ld\r")
  on_new_machine(() => {
    back_up()
    run = Evening.start()
    run.climb("f")
    restore()
    restored = saved_files()
    screen = run.press(keys, [changed])
    if keys == "ld\r" { expect screens.dialog_rows(screen).first() == changed }
    run.process.signal(:kill)
    expect saved_files() == restored and Evening.start().logbook() == onsight_logbook
  })
}

test "a restored wall stops the logging only when that wall is saved" with scenarios {
  set_time_limit(120s)
  on_new_machine(() => {
    back_up()
    climb_and_quit("f")
    run = Evening.start(hard_1)
    restore()
    run.climb("f", ["Attempt 1, ONSIGHT"])
    expect run.grips() == [98, 97]
    run.press("l{down}\r", ["Wall 1, easy"])
    run.climb("j", [changed])
    run.quit()
    expect Evening.start().logbook()[1..] == [onsight_row, hard_project]
  })
}

// As `mv one-hold old; cp -r old one-hold` does, to a folder that's empty.
fn replace_folder() {
  in_shell(() => {
    io.rename(folder, aside)
    io.make_folders(folder)
  })
}

test "a copy whose folder was replaced writes nothing, and a new copy logs" with scenarios {
  set_time_limit(120s)
  (options, is_left_open) = each((easy_1, false), (hard_1, true))
  on_new_machine(() => {
    first = Evening.start(options)
    replace_folder()
    second = Evening.start()
    second.climb(line, ["TOPPED OUT! ONSIGHT", "New best!"])
    if not is_left_open { second.quit() }
    first.climb("f", [changed, " 1 move,"])
    expect screens.dialog_rows(first.press("l")) == [changed]
    if is_left_open {
      expect not second.climb("sr", ["Attempt 2,"]).contains("Not logged")
      second.press("s\r")
      second.quit()
    }

    expect saved_files().keys() == ["/me/.local/share/one-hold/easy_1.wall"]
    expect Evening.start().logbook()[1].ends_with(" 22 ONSIGHT in 18")
  })
}
