# Notes

## Open questions
- Should a `HOME` that isn't an absolute path count as unset too? It doesn't, since a logbook that's saved under one has to open as before. So with such a `HOME`, the logbook still depends on where I start the program.

## Rules that must always hold
1. Every wall that I'm given can be climbed, by the same rules that I play by.
2. A move that's shown as safe never ends in a fall, and it costs exactly what was shown.
3. No arm or leg is ever longer than it should be, even one that stays put while my body shifts.
4. Leaning further out never spares my fingers, and resting in balance on a big hold never tires them.
5. The route is finished when both of my hands are on the top hold, and only then.
6. A fall tells me what gave out, and rewinding puts my climber back exactly as it was. It never gives me back my style.
7. I slip when I lean past what a hold takes, and only then.
8. I only ever hold what's on the wall, and choosing a move changes nothing until I commit it.
9. A hint asks me to rewind only when there's no way up from here, and never further than I need.
10. A move that's hinted as leading to the top does lead there, by the rules that I play by. From anywhere, following the hints reaches the top, and never goes round in circles.
11. The line that quitting leaves gives me the very same wall.
12. An ascent is never logged in a better style, or with fewer moves, than I earned. Only my first attempt at a wall can be an ONSIGHT, even if I've given that wall up since.
13. A wall's best ascent never gets worse, and is never lost.
14. A climb that I come back to is exactly as I left it.
15. Unless the panel says "Not logged", Ctrl-C or a kill loses nothing that the screen has shown. Once it does, I can still climb, and what's saved is left untouched.
16. The program writes nowhere but in its `one-hold` folder.
17. A project that I give up stays off the list, even after a kill, until I play that wall again.
18. Giving up a project changes no other wall's row or climb.
19. When one file stops the logging, I can learn its whole name from the program, even at 80 by 21. The program never moves or repairs a file.
20. The program never overwrites a wall's file that has been added, changed or removed behind its back, whatever its size or date. It says "Not logged" as soon as it refuses a save, and I can still climb.
21. Once its folder has been replaced, a copy writes nothing more, in either folder. Rules 13, 20 and 21 leave out only a replacement in the very instant of a save.

## Other rules that a player would notice
- The body places itself, as near the middle of its four holds as the limbs allow. The player only moves hands and feet.
- An arm reaches 65 cm from its shoulder, and a leg 85 cm from its hip. The hips stay at least 25 cm above both feet, and no higher than either hand.
- A left hand or foot can cross at most 20 cm past the right one. A hand and a foot never share a hold.
- A move's cost, and whether anything slips, depend on the stance that it ends in. There's no chance in either.
- A rest counts as a move. It gives a hand on a big hold 35 grip, less one for each cm of lean. A hand on a small hold, or one that's leaning 35 cm or more, keeps tiring.
- A grip bar takes its color from the grip that the move would leave: yellow at 50 or less, and red at 20 or less.
- SAFE looks one move ahead and no further, since pacing the fingers is the puzzle. A safe move can leave only dead ends and falls.
- A move that's shown as a fall can still be committed. Rewinding goes as far back as the start, and works after a win too.
- Page Up and Page Down move the picture 2 m from what it shows, as far as the top or the ground. Any other key looks back at the climber.
- A grade is a range for how much grip the route finder can keep in hand all the way up. Par is the length of the finder's line, which can usually be beaten. Neither comes from the best line.
- A hint previews a move whenever there's a way up, even if rewinding would be shorter, and that way needn't be the shortest. A fall counts as one rewind. From the start of a wall, the hints follow the line that par comes from.
- A hint takes a few seconds at most, on any grade.
- A line feed, which is how tmux sends the keypad's Enter, does all that Enter does. Byte 8, which is Ctrl-H, does all that Backspace does.
- The help has two pages, which the arrows turn. All of it can be read at 80 by 21.
- A wall is known by its seed and grade, and `q` leaves both on the terminal, without asking first. Ctrl-C and signals leave no such line.
- An ascent's moves are those from the ground to the top, without any that were rewound.
- At the top, `h` has no hint to give, so it changes nothing. A hint to rewind is a hint like any other.
- Starting over isn't playing, so it doesn't move a wall's row.
- A move that's only previewed isn't saved.
- Hinted lines aren't saved, so hints find their way afresh each time that I come back to a wall.
- A saved attempt's moves are checked when its wall is opened. Any other damage is noticed at the start.
- A project is a listed wall that I haven't topped, and only a project can be given up. That drops its unfinished attempt, and puts me on the ground if I'm on that wall.
- After I give up a project, the list stays open, with the row below chosen, or else the row above.
- A move, a fall or a hint brings back a wall that I gave up. Opening it or previewing a move doesn't.
- "Only a project can be given up." lasts until the next key, which does what it always does.
- If giving up can't be saved, "Not logged" and its reason take the list's place, and the next run goes on from the last save.
- With no options, the program resumes the list's first row if that's unfinished, and otherwise gives a random easy wall.
- Climbing that's "Not logged" leaves no mark, so it doesn't count against a later ONSIGHT.
- The logbook opens on its first row. Opening the wall that I'm on is like coming back to it, so from the top it puts me on the ground.
- "Not logged" lasts until I quit. Meanwhile each wall opens at the ground, topping out names no style or best, and `l` gives the reason in place of the rows.
- A changed file is noticed at that wall's next save, and other walls are saved until then. One that can no longer be read, as with a link out of the folder, gives "can't read logbook".
- A folder that's gone gives "logbook has changed", as one that's replaced does, and `l` names no file. One that's moved and is still reached at its old path, as by a link, hasn't been replaced.
- A restored wall's row is placed by how much had been played in the logbook that it came from, so it can come above walls that were played since.
- If several files are bad, `l` names one of them. It also names a file that's in the way of saving, such as a read-only one, but doesn't say to move that out. In a name, a control character or a byte that isn't UTF-8 is written as in `\x0a`.
- In the help, the logbook or a question, `q` only closes it.
