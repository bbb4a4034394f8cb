# Reviews

## 2027-01-06, at 96cc0b8
Two bugs were found. Both lose a best ascent, and both need the saved files to be replaced while the program runs.

Each case starts with nothing saved, and every run is `-g easy -s 1`. Press Enter after each group of keys. LINE is `v n f j v n j v f n j vv n f v n j f`, which tops out.

### Bug 1. A backup that's restored while the program is open is overwritten without warning
1. Climb LINE, for ONSIGHT in 18, and quit. Move the `one-hold` folder aside, as the backup.
2. Start the program, which now has an empty logbook, and leave it open.
3. Move `easy_1.wall` from the backup into the new `one-hold` folder.
4. Climb `f`. End the program, start it again, and press `l`.

**Right answer:** the row still has ONSIGHT in 18, since a wall's best ascent is never lost (NOTES.md, rule 13). Saying "Not logged" and leaving the file alone would do.

**What it did:** the panel said "Attempt 1, ONSIGHT", with no warning. The logbook then had "Walls topped: 0", and easy 1 as an unfinished project. Pressing `h` in place of `f` does the same. If `f` is climbed before step 3, then `l`, `d` and Enter after it give up the restored, topped wall, and the next run has "No walls to list."

### Bug 2. After the folder is replaced, two copies both log, and one erases the other's ascent
1. Start copy A, and leave it open.
2. Replace the folder with a copy of itself, as a restore or a move to another disk might: `mv one-hold old; cp -r old one-hold`.
3. Start copy B, and climb LINE. It says ONSIGHT and "New best!" End B.
4. In A, climb `f`. End A, start the program again, and press `l`.

**Right answer:** one of the copies says "Not logged", as README.md promises when the logbook is in use by another copy. An ascent that was shown as logged is kept (rules 13 and 15).

**What it did:** neither copy said "Not logged". The logbook then had "Walls topped: 0", and easy 1 as an unfinished project. B's ascent was in neither folder.

### For the owner to decide
- **One stray file turns off the whole logbook.** With a copy of a good file named `easy_1 (copy).wall` in the folder, the panel says "Not logged: logbook is damaged". It does for one file that's cut short too. Nothing is lost, but nothing says which file to remove. Should it name the file?
- **A relative `XDG_DATA_HOME` gives a logbook for each working folder.** An unexpanded `~/x` makes a folder named `~` there. The XDG convention is to ignore a relative path, though the scripts in test/ rely on one.
- **Two gaps that you've settled** behave as NOTES.md says. A wall that's topped by hints while "Not logged" can then be logged as an ONSIGHT. If the first row's saved moves break the rules, a start with no options is "Not logged". Starting on another wall and giving up that project clears it, but nothing tells the player so.

### What else was tried, with no bug found
All but the hints were tried in the built program, on a pseudo-terminal.
- **Giving up:** twice in a row, on an empty list, on a topped wall, on the current wall after a fall, with other keys pressed during the question, and with the terminal shrunk during it. Topping out on a wall that was given up is a REDPOINT.
- **Keys and the screen:** 20,000 random keys in 25 runs, each of which was quit and resumed from the line that `q` left, with the same panel. The longest seed at 80 by 21, with a fall, a hint, the question and the help. Terminals from 1 by 1 to 1,000 columns or 300 rows.
- **Kills:** 200 SIGKILLs at random times in a burst of saves left no damage and no stray file. SIGHUP, SIGINT, SIGQUIT and SIGTERM kept the climb, and closing the terminal ended the program. An attempt of 3,924 moves resumed in 0.13 s.
- **Files:** cut short, linked, one logbook inside another, the folder removed while in use, a failing write, a second copy, and odd or missing `HOME` and `XDG_DATA_HOME`.
- **Hints across visits,** which README.md calls only tested. A scratch caller followed them from 3,606 places reached by random moves, on 601 walls of all grades, and forgot the hinted lines after each move. None went round in a circle, and the slowest hint took 0.33 s.

## 2027-01-06, again, at 6e05411
This review looked where the one above didn't, and found one small bug, which loses nothing. No code has changed since that review, so its two bugs are still open.

### Bug 3. Backspace doesn't rewind on a terminal that sends it as Ctrl-H
Most terminals send byte 127 for Backspace, but some send byte 8, as terminfo says of `vt100`.

1. With nothing saved, run `stty erase '^H'`, and start with `-g easy -s 1`.
2. Climb `f vvv`, pressing Enter after each group. The right foot slips.
3. Press Backspace, sent as byte 8. In tmux, that's `send-keys C-h`.

**Right answer:** the fall is taken back, since README.md and the help both say that Backspace rewinds. The owner had the like mended for an Enter that arrives as a line feed.

**What it did:** nothing, and the panel still said "YOU FELL". Byte 8 doesn't rewind a move with `TERM=vt100` either. `u` and byte 127 work.

### For the owner to decide
- **A suspended copy keeps the logbook.** After Ctrl-Z, a new copy says "Not logged: logbook is in use", and gives a random wall in place of the unfinished climb. That keeps to the rules, but neither README.md nor the help mentions Ctrl-Z, and a player may think that they quit.
- **A link in place of one wall's file turns off the whole logbook,** even if it leads to a good file. The panel says "Not logged: can't read logbook". Like the stray file above, it isn't named.
- **Par is cut off at 1,000 moves,** as in "1.6 of 5.0 m, 1,000 moves, par…". It isn't counted as a bug, since the highest par seen was 57.

### What else was tried, with no bug found
All but the hints from all over a wall were tried in the built program, on a pseudo-terminal or in tmux.
- **A long logbook from before `d`.** A build of 5e55f48 logged 60 walls. Today's build then took 882 random steps in that list, against a model: arrows, page keys, Home, End, Tab, resizing, asking, giving up and opening walls. The rows and the choice were always right, and each climb that was opened had the panel that it was left with.
- **The preview against the move.** In 3,374 moves on 60 walls, at five sizes of terminal, the verdict and the grip were as shown, and the aimed hold was in the picture. Each of the 200 falls had its hold marked, and its cause and a hint whole. The terminal library survives a panic and prints it at exit, so that was read too, and had none.
- **Walls stay as they were.** Those 60 have the same first picture and par in a build of 56eeecc, from before the logbook.
- **Hints from all over a wall.** A scratch caller spread out over 1,056 walls of all grades, with negative and 19-digit seeds, and followed the hints from 31,620 places. All reached the top, in 109 hints at most. The slowest first hint took 0.55 s, and the slowest wall took 2.7 s to set, on a busy machine.
- **Job control:** Ctrl-Z during a preview and during the question, `bg`, a resize while stopped, `fg`, and `kill` while stopped. With input or output piped, it says that it can't use the terminal. It uses next to no processor time when idle.
- **Other keys and terminals:** the keypad's Enter as an escape sequence, keys with Num Lock, Esc with another key close behind, a bracketed paste, a byte that isn't UTF-8, and keys while the terminal is too small. The chosen row is still marked with `NO_COLOR`, and with `TERM` as `linux` or `vt100`.
- **Options:** seeds such as `+1`, `01`, `-0` and one past the largest, a repeated option, and a misspelled grade.
- **A kill after rewinding from the top** keeps the ONSIGHT, and the attempt resumes as DOGGED.
