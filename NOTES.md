# Notes

## Open questions
- **Does "only the rough tilt under the player's feet" allow a trail of earlier readings?** Taken as no. Her footprints stay on the green, but she has to remember what she felt there.
- **What is "the stretch that bent the ball most"?** Taken as the three feet of its path whose turn moved it farthest off its line by the time it reached the cup. Going by the angle alone would nearly always mark its last dying feet.
- **Is a putt that is both short and wide "short"?** Taken as yes: a ball that never gets level with the cup is short, on whichever side it stops.
- **Does her record outlast a sitting?** Taken as yes, since a habit takes many putts to show.

## Rules that must always hold
1. **Same ground.** The tilt I feel, the roll of my ball and the contours in the review all come from the same ground.
2. **Same putt, same path.** The same aim and strength on the same green always roll the same way.
3. **Counted once.** Every putt I strike is in my record exactly once, as holed, missed high, missed low or short. Quitting, watching it again or playing in two windows doesn't change that.
4. **No peeking.** Until I've struck the ball, I see nothing of the ground but the rough tilt where I stand.
5. **A limited stroll.** I never get more steps than the stroll allows, and never lose one without moving.
6. **A fair green.** Every green is gentle, and can be holed with an aim and a strength that I can choose.
7. **An honest review.** A miss is called high only on the uphill side of the cup, and I'm told that I habitually allow too little curve only if I mostly do.
