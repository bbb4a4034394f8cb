# Notes

## Rules that must always hold
1. Every wall that I'm given can be climbed, by the same rules that I play by.
2. A move that's shown as safe never ends in a fall, and it costs exactly what was shown.
3. No arm or leg is ever longer than it should be, even one that stays put while my body shifts.
4. Leaning further out never spares my fingers, and resting in balance on a big hold never tires them.
5. The route is finished when both of my hands are on the top hold, and only then.
6. A fall tells me what gave out, and rewinding puts me back exactly as I was.
7. I slip when I lean past what a hold takes, and only then.
8. I only ever hold what's on the wall, and choosing a move changes nothing until I commit it.
9. A hint asks me to rewind only when there's no way up from here, and never further than I need.
10. A move that's hinted as leading to the top does lead there, by the rules that I play by. From anywhere, following the hints reaches the top, and never goes round in circles.
11. The line that quitting leaves gives me the very same wall.

## Other rules that a player would notice
- The body places itself, as near the middle of its four holds as the limbs allow. The player only moves hands and feet.
- An arm reaches 65 cm from its shoulder, and a leg 85 cm from its hip. The hips stay at least 25 cm above both feet, and no higher than either hand.
- A left hand or foot can cross at most 20 cm past the right one. A hand and a foot never share a hold.
- A move's cost, and whether anything slips, depend on the stance that it ends in. There's no chance in either.
- A rest counts as a move. It gives a hand on a big hold 35 grip, less one for each cm of lean. A hand on a small hold, or one that's leaning 35 cm or more, keeps tiring.
- A grip bar takes its color from the grip that the move would leave: yellow at 50 or less, and red at 20 or less.
- SAFE looks one move ahead and no further, since pacing the fingers is the puzzle. A safe move can leave only dead ends and falls.
- A move that's shown as a fall can still be committed. Rewinding is free, as far back as the start, and works after a win too.
- Page Up and Page Down move the picture 2 m from what it shows, as far as the top or the ground. Any other key looks back at the climber.
- A grade is a range for how much grip the route finder can keep in hand all the way up. Par is the length of the finder's line, which can usually be beaten. Neither comes from the best line.
- A hint previews a move whenever there's a way up, even if rewinding would be shorter, and that way needn't be the shortest. A fall counts as one rewind. From the start of a wall, the hints follow the line that par comes from.
- A hint takes a few seconds at most, on any grade.
- A line feed, which is how tmux sends the keypad's Enter, does all that Enter does.
- The whole of the help can be read at 80 by 21.
- Nothing is saved. A wall is known by its seed and grade, and `q` leaves both on the terminal, without asking first. Ctrl-C and signals leave no such line.
