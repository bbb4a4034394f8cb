# Notes

## Open questions about the spec
- Does the player steer the body? The spec's keys only move hands and feet, so the body places itself, as near the middle of its four holds as the limbs allow.
- Does "never ends in a fall" reach past the move itself? A move that holds, but leaves only moves that fall, is shown as a dead end and not as safe. The preview looks no further ahead than that, since pacing the fingers is the puzzle. So a safe move can leave only dead ends and falls, as about 1 in 370 do along the setters' lines.
- Should a hint ask for a rewind only when there's no way on? The route finder is quick, and misses a way up behind about 3 in 10 of those hints. A full search would miss none, but can take a second or more, and its way up may be longer than rewinding.
- Should grades and par come from the best line? They come from the finder's. A full search beats par on over 9 walls in 10, by about two moves, and on nearly half of walls it keeps more grip than the grade's range.
- Should quitting ask first, or print the seed? `q` is next to `w`, and a random wall can't be had again unless its seed was noted.

## Rules that must always hold
1. Every wall that I'm given can be climbed, by the same rules that I play by.
2. A move that's shown as safe never ends in a fall, and it costs exactly what was shown.
3. No arm or leg is ever longer than it should be, even one that stays put while my body shifts.
4. Leaning further out never spares my fingers, and resting in balance on a big hold never tires them.
5. The route is finished when both of my hands are on the top hold, and only then.
6. A fall tells me what gave out, and rewinding puts me back exactly as I was.
7. I slip when I lean past what a hold takes, and only then.
8. I only ever hold what's on the wall, and choosing a move changes nothing until I commit it.

## Other rules that a player would notice
- An arm reaches 65 cm from its shoulder, and a leg 85 cm from its hip. The hips stay at least 25 cm above both feet, and no higher than either hand.
- A left hand or foot can cross at most 20 cm past the right one. A hand and a foot never share a hold.
- A move's cost, and whether anything slips, depend on the stance that it ends in. There's no chance in either.
- A rest counts as a move. It gives a hand on a big hold 35 grip, less one for each cm of lean. A hand on a small hold, or one that's leaning 35 cm or more, keeps tiring.
- A grip bar takes its color from the grip that the move would leave: yellow at 50 or less, and red at 20 or less.
- A move that's shown as a fall can still be committed. Rewinding is free, as far back as the start, and works after a win too.
- Page Up and Page Down move the picture 2 m from what it shows, as far as the top or the ground. Any other key looks back at the climber.
- A grade is a range for how much grip the route finder can keep in hand all the way up. Par is the length of the finder's line, which can usually be beaten.
- A hint may ask for a rewind where a way up exists that the finder missed.
- Nothing is saved. A wall is known by its seed and grade, and quitting doesn't ask first.
