// Where the logbook is kept, and what happens when its files are in use, bad or changed.
import file_details
import io
import server/scenarios
import ../keyboard { down, esc }
import ../screens
import ./evening {
  Evening, climb_and_quit, easy_1, hard_1, hard_project, line, nothing_topped, on_new_machine,
  saved_files,
}

with scenarios

const folder: Path = "/me/.local/share/one-hold"
const aside: Path = "/me/.local/share/old"
const onsight_row = "easy 1 1 22 ONSIGHT in 18"
const onsight_logbook: List<Text> = ["Walls topped: 1 Hardest clean: easy", onsight_row]
const changed = "Not logged: logbook has changed"
const what_to_do = "To log again, quit and move that file out of the one-hold folder."

// Does something to the machine's files, as the player would in a shell.
fn in_shell(commands: fn() fails io.Error) {
  scenarios.main_host().run_function(() => commands() catch e { panic("the shell said {e}") })
}

fn move_and_leave_link(from: Path, to: Path) {
  io.rename(from, to)
  file_details.make_symlink(to, from)
}

fn back_up() {
  climb_and_quit(line)
  in_shell(() => io.rename(folder, aside))
}

fn restore() {
  in_shell(() => io.copy_file("{aside}/easy_1.wall", "{folder}/easy_1.wall"))
}

// As `mv one-hold old; cp -r old one-hold` does, to a folder that's empty.
fn replace_folder() {
  in_shell(() => {
    io.rename(folder, aside)
    io.make_folders(folder)
  })
}

test "a relative XDG_DATA_HOME counts as unset, and a logbook there is left alone" {
  data_home = each("data", "~/x")
  stray = "{data_home}/one-hold/easy_1.wall"
  setting = "XDG_DATA_HOME={data_home}"
  on_new_machine(["HOME=/me", setting], () => {
    scenarios.write_file(stray, "junk")
    expect climb_and_quit(line).contains("TOPPED OUT! ONSIGHT")
    Evening.start().press("", ["Attempt 2, REDPOINT"])
    expect saved_files().keys() == [stray, "/me/.local/share/one-hold/easy_1.wall"]
    expect scenarios.read_file(stray) == "junk"
  })
}

test "with a relative XDG_DATA_HOME and no HOME, nothing is logged" {
  on_new_machine(["XDG_DATA_HOME=data"], () => {
    Evening.start().climb("f", ["Not logged: HOME isn't set"])
    expect saved_files().is_empty()
  })
}

test "a logbook that's in use or damaged is left untouched, and I can still climb" {
  set_time_limit(120s)
  on_new_machine(() => {
    first = Evening.start()
    first.climb("f")
    second = Evening.start(hard_1)
    second.press("", ["Not logged: logbook is in use"])
    expect not second.climb("f").contains("Attempt") and second.grips() == [98, 97]
    first.climb("r", ["Attempt 1, ONSIGHT"])
    first.quit()
    second.climb("r", ["Not logged"])
    second.quit()
    third = Evening.start()
    expect third.logbook() == [nothing_topped, "easy 1 1 22 project unfinished"]
    third.quit()

    for path in saved_files().keys() { scenarios.write_file(path, "junk") }
    junk = saved_files()
    run = Evening.start()
    run.press("", ["Not logged: logbook is damaged"])
    run.climb(line, ["TOPPED OUT!"])
    run.quit()
    expect saved_files() == junk
  })
}

test "a stray file, a short one or a link is named, and moving it out mends it" {
  set_time_limit(120s)
  (fault, name, reason) = each(
    ("stray", "easy_1 (copy).wall", "logbook is damaged"),
    ("short", "hard_1.wall", "logbook is damaged"),
    ("link", "hard_1.wall", "can't read logbook"),
  )

  on_new_machine(() => {
    climb_and_quit(line)
    climb_and_quit("f", hard_1)
    in_shell(() => match fault {
      "stray" => io.copy_file("{folder}/easy_1.wall", "{folder}/{name}")
      "short" => io.save("{folder}/{name}", io.read("{folder}/{name}")[..5])
      else => move_and_leave_link("{folder}/hard_1.wall", "/me/hard_1.wall")
    })

    before = saved_files()
    run = Evening.start()
    run.climb("f", ["Not logged: {reason}"])
    run.press("l", [name, what_to_do])
    run.press(esc)
    run.quit()
    expect saved_files() == before
    in_shell(() => io.rename("{folder}/{name}", aside))
    expect Evening.start().logbook().has(onsight_row)
  })
}

test "the longest name of a bad file can be read in full at 80 by 21" {
  name = "x".repeat(250) + ".wall"
  on_new_machine(() => {
    scenarios.write_file("{folder.display()}/{name}", "junk")
    run = Evening.start()
    wall = run.press("", ["Not logged: logbook is damaged"])
    expect screens.dialog_rows(run.press("l", [what_to_do])).join("").contains(name)
    expect run.press(esc) == wall
  })
}

test "a backup that's restored before my first move or hint is kept" {
  set_time_limit(120s)
  is_hint = each(false, true)
  on_new_machine(() => {
    back_up()
    run = Evening.start()
    restore()
    restored = saved_files()
    if is_hint {
      run.press("h", [changed])
    } else {
      run.climb("f", [changed, " 1 move,"])
      expect run.grips() == [96, 97]
      expect not run.press("l", ["easy_1.wall"]).contains(what_to_do)
      run.press(esc)
      run.climb("j", [changed, " 2 moves"])
      expect run.grips() == [88, 94]
    }

    run.quit()
    expect saved_files() == restored
    next = Evening.start()
    next.press("", ["Attempt 2, REDPOINT"])
    expect next.logbook() == onsight_logbook
  })
}

test "a rewind, starting over and giving up all keep a restored backup" {
  set_time_limit(120s)
  keys = each("u", "s\r", "ld\r")
  on_new_machine(() => {
    back_up()
    run = Evening.start()
    run.climb("f")
    restore()
    restored = saved_files()
    screen = run.press(keys, [changed])
    if keys == "ld\r" { expect screens.dialog_rows(screen).first() == changed }
    run.process.signal(:kill)
    expect saved_files() == restored and Evening.start().logbook() == onsight_logbook
  })
}

test "a restored wall stops the logging only when that wall is saved" {
  set_time_limit(120s)
  on_new_machine(() => {
    back_up()
    climb_and_quit("f")
    run = Evening.start(hard_1)
    restore()
    run.climb("f", ["Attempt 1, ONSIGHT"])
    expect run.grips() == [98, 97]
    run.press("l{down}\r", ["Wall 1, easy"])
    run.climb("j", [changed])
    run.quit()
    expect Evening.start().logbook()[1..] == [onsight_row, hard_project]
  })
}

test "a wall's file that becomes a link out of the folder is named, and isn't written through" {
  on_new_machine(() => {
    run = Evening.start()
    run.climb("f")
    in_shell(() => move_and_leave_link("{folder}/easy_1.wall", "/me/easy_1.wall"))
    before = saved_files()
    run.climb("j", [" 2 moves", "Not logged: can't read logbook"])
    run.press("l", ["easy_1.wall", what_to_do])
    expect before.has("/me/easy_1.wall") and saved_files() == before
  })
}

test "a folder that's moved, and still reached by a link, hasn't been replaced" {
  on_new_machine(() => {
    first = Evening.start()
    first.climb("f")
    in_shell(() => {
      io.rename(folder, aside)
      file_details.make_symlink("old", folder)
    })

    first.climb("j", ["Attempt 1, ONSIGHT"])
    first.quit()
    run = Evening.start()
    run.press("", [" 2 moves"])
    expect run.grips() == [88, 94]
  })
}

test "a copy whose folder was replaced writes nothing, and a new copy logs" {
  set_time_limit(120s)
  (options, is_left_open) = each((easy_1, false), (hard_1, true))
  on_new_machine(() => {
    first = Evening.start(options)
    replace_folder()
    second = Evening.start()
    second.climb(line, ["TOPPED OUT! ONSIGHT", "New best!"])
    if not is_left_open { second.quit() }
    first.climb("f", [changed, " 1 move,"])
    expect screens.dialog_rows(first.press("l")) == [changed]
    if is_left_open {
      expect not second.climb("sr", ["Attempt 2,"]).contains("Not logged")
      second.press("s\r")
      second.quit()
    }

    expect saved_files().keys() == ["/me/.local/share/one-hold/easy_1.wall"]
    expect Evening.start().logbook()[1].ends_with(" 22 ONSIGHT in 18")
  })
}
