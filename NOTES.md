# Notes

## Open questions about the spec
- Does the player steer the body? The spec's keys only move hands and feet, so the body places itself, as near the middle of its four holds as the limbs allow.
- Does "never ends in a fall" reach past the move itself? A move that holds, but leaves only moves that fall, is shown as a dead end and not as safe. The preview looks no further ahead than that, since pacing the fingers is the puzzle.

## Rules that must always hold
1. Every wall that I'm given can be climbed, by the same rules that I play by.
2. A move that's shown as safe never ends in a fall, and it costs exactly what was shown.
3. No arm or leg is ever longer than it should be, even one that stays put while my body shifts.
4. Leaning further out never spares my fingers, and resting in balance on a big hold never tires them.
5. The route is finished when both of my hands are on the top hold, and only then.
6. A fall tells me what gave out, and rewinding puts me back exactly as I was.
