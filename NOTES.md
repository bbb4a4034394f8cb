# Notes

## Rules that must always hold
1. Every wall that I'm given can be climbed, by the same rules that I play by.
2. A move that's shown as safe never ends in a fall, and it costs exactly what was shown.
3. No arm or leg is ever longer than it should be, even one that stays put while my body shifts.
4. Leaning further out never spares my fingers, and resting in balance on a big hold never tires them.
5. The route is finished when both of my hands are on the top hold, and only then.
6. A fall tells me what gave out, and rewinding puts my climber back exactly as it was. It never gives me back my style.
7. I slip when I lean past what a hold takes, and only then.
8. I only ever hold what's on the wall, and choosing a move changes nothing until I commit it.
9. From anywhere, following the hints reaches the top by the rules that I play by, and never goes round in circles. A hint asks me to rewind only when there's no way up from here, and never further than I need.
10. The line that quitting leaves gives me the very same wall.
11. An ascent is never logged in a better style, or with fewer moves, than I earned. Only my first attempt at a wall can be an ONSIGHT, even if I've given that wall up since.
12. A wall's best ascent never gets worse, and is never lost.
13. A climb that I come back to is exactly as I left it.
14. Giving up a project keeps it off the list, even after a kill, until I play that wall again. It changes no other wall's row or climb.
15. Ctrl-C or a kill loses nothing that the screen has shown, unless the panel says "Not logged", as it does as soon as a save is refused. I can then still climb, and what's saved is left untouched. If one file is the cause, I can learn its whole name from the program, even at 80 by 21.
16. The program writes nowhere but in its `one-hold` folder, and never moves or repairs a file.
17. The program never overwrites a wall's file that has been added, changed or removed behind its back, whatever its size or date. Once its folder has been replaced, it writes nothing more, in either folder. This rule and rule 12 leave out only a replacement in the very instant of a save.

## Other rules that a player would notice
### Climbing
- The body places itself, as near the middle of its four holds as the limbs allow. The hips are on a 5 cm grid, at least 25 cm above both feet, and no higher than either hand.
- An arm reaches 65 cm from its shoulder, and a leg 85 cm from its hip. A left hand or foot can cross at most 20 cm past the right one, and a hand and a foot never share a hold.
- A move's cost, and whether anything slips, depend on the stance that it ends in. There's no chance in either.
- A rest counts as a move. It gives a hand on a big hold 35 grip, less one for each cm of lean, up to 100. A hand on a small hold, or one that's leaning 35 cm or more, keeps tiring.
- SAFE looks one move ahead and no further, so a safe move can leave only dead ends and falls. A move that's shown as a fall can still be committed.
- Rewinding goes as far back as the start, and works after a win too. An ascent's moves don't include any that were rewound.
- A grade is a range for how much grip the route finder can keep in hand all the way up. Par is the length of the finder's line. Neither comes from the best line.

### Hints
- A hint previews a move whenever there's a way up, even if rewinding would be shorter, and that way needn't be the shortest. It takes a few seconds at most, on any grade.
- From the start of a wall, the hints follow the line that par comes from. Other lines aren't saved, so hints find their way afresh each time that I come back to a wall.
- A hint to rewind is a hint like any other, and counts a fall as one rewind. At the top, `h` has no hint to give, so it changes nothing.

### The screen and the keys
- A grip bar takes its color from the grip that the move would leave: yellow at 50 or less, and red at 20 or less.
- Page Up and Page Down move the picture 2 m from what it shows, as far as the top or the ground. Any other key looks back at the climber.
- A line feed, which is how tmux sends the keypad's Enter, does all that Enter does. Byte 8, which is Ctrl-H, does all that Backspace does.
- The help has two pages, which the arrows turn. All of it can be read at 80 by 21.
- In the help, the logbook or a question, `q` only closes it. Ctrl-C and signals leave no line with the wall's options.

### The logbook
- A move, a fall, a rewind or a hint is playing, which puts a wall in the first row, even if I had given it up. Opening a wall, previewing a move and starting over aren't playing, and a preview isn't saved.
- The list opens on its first row. Opening the wall that I'm on is like coming back to it, so from the top it puts me on the ground.
- Giving up puts me on the ground if I'm on that wall. The list stays open, with the row below chosen, or else the row above. On a wall that I've topped, `d` says "Only a project can be given up." until the next key, which does what it always does.
- While the panel says "Not logged", each wall opens at the ground, topping out names no style or best, and the reason takes the list's place, even if that's open. Such climbing leaves no mark, so the next run goes on from the last save, and can still be an ONSIGHT.
- A saved attempt's moves are checked when its wall is opened, and any other damage is noticed at the start. If several files are bad, `l` names one of them. It also names a file that's in the way of saving, such as a read-only one, but doesn't say to move that out. In a name, a control character or a byte that isn't UTF-8 is written as in `\x0a`.
- A changed file stops the logging only at its own wall's next save, and gives "can't read logbook" if it can no longer be read, as with a link out of the folder. A folder that's gone counts as replaced, and `l` names no file for either. One that's moved and is still reached at its old path, as by a link, hasn't been replaced.
- A restored wall's row is placed by how much had been played in the logbook that it came from, so it can come above walls that were played since.
