# Reviews

## 2027-01-06, at 96cc0b8
Two bugs were found. Both lose a best ascent, and both need the saved files to be replaced while the program runs.

Each case starts with nothing saved, and every run is `-g easy -s 1`. Press Enter after each group of keys. LINE is `v n f j v n j v f n j vv n f v n j f`, which tops out.

### Bug 1. A backup that's restored while the program is open is overwritten without warning
1. Climb LINE, for ONSIGHT in 18, and quit. Move the `one-hold` folder aside, as the backup.
2. Start the program, which now has an empty logbook, and leave it open.
3. Move `easy_1.wall` from the backup into the new `one-hold` folder.
4. Climb `f`. End the program, start it again, and press `l`.

**Right answer:** the row still has ONSIGHT in 18, since a wall's best ascent is never lost (NOTES.md, rule 13). Saying "Not logged" and leaving the file alone would do.

**What it did:** the panel said "Attempt 1, ONSIGHT", with no warning. The logbook then had "Walls topped: 0", and easy 1 as an unfinished project. Pressing `h` in place of `f` does the same. If `f` is climbed before step 3, then `l`, `d` and Enter after it give up the restored, topped wall, and the next run has "No walls to list."

### Bug 2. After the folder is replaced, two copies both log, and one erases the other's ascent
1. Start copy A, and leave it open.
2. Replace the folder with a copy of itself, as a restore or a move to another disk might: `mv one-hold old; cp -r old one-hold`.
3. Start copy B, and climb LINE. It says ONSIGHT and "New best!" End B.
4. In A, climb `f`. End A, start the program again, and press `l`.

**Right answer:** one of the copies says "Not logged", as README.md promises when the logbook is in use by another copy. An ascent that was shown as logged is kept (rules 13 and 15).

**What it did:** neither copy said "Not logged". The logbook then had "Walls topped: 0", and easy 1 as an unfinished project. B's ascent was in neither folder.

### For the owner to decide
- **One stray file turns off the whole logbook.** With a copy of a good file named `easy_1 (copy).wall` in the folder, the panel says "Not logged: logbook is damaged". It does for one file that's cut short too. Nothing is lost, but nothing says which file to remove. Should it name the file?
- **A relative `XDG_DATA_HOME` gives a logbook for each working folder.** An unexpanded `~/x` makes a folder named `~` there. The XDG convention is to ignore a relative path, though the scripts in test/ rely on one.
- **Two gaps that you've settled** behave as NOTES.md says. A wall that's topped by hints while "Not logged" can then be logged as an ONSIGHT. If the first row's saved moves break the rules, a start with no options is "Not logged". Starting on another wall and giving up that project clears it, but nothing tells the player so.

### What else was tried, with no bug found
All but the hints were tried in the built program, on a pseudo-terminal.
- **Giving up:** twice in a row, on an empty list, on a topped wall, on the current wall after a fall, with other keys pressed during the question, and with the terminal shrunk during it. Topping out on a wall that was given up is a REDPOINT.
- **Keys and the screen:** 20,000 random keys in 25 runs, each of which was quit and resumed from the line that `q` left, with the same panel. The longest seed at 80 by 21, with a fall, a hint, the question and the help. Terminals from 1 by 1 to 1,000 columns or 300 rows.
- **Kills:** 200 SIGKILLs at random times in a burst of saves left no damage and no stray file. SIGHUP, SIGINT, SIGQUIT and SIGTERM kept the climb, and closing the terminal ended the program. An attempt of 3,924 moves resumed in 0.13 s.
- **Files:** cut short, linked, one logbook inside another, the folder removed while in use, a failing write, a second copy, and odd or missing `HOME` and `XDG_DATA_HOME`.
- **Hints across visits,** which README.md calls only tested. A scratch caller followed them from 3,606 places reached by random moves, on 601 walls of all grades, and forgot the hinted lines after each move. None went round in a circle, and the slowest hint took 0.33 s.
