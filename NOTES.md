# Notes

## Open questions
None.

## Rules that must always hold
1. **Same ground.** The tilt I feel, the roll of my ball and the contours in the review all come from the same ground.
2. **Same putt, same path.** The same aim and strength on the same green always roll the same way.
3. **Counted once.** Every putt I strike is in my record exactly once, as holed, missed high, missed low or short. Quitting, watching it again or playing in two windows doesn't change that. It stays there with the outcome that it had, even if an older version saved it.
4. **No peeking.** Until I've struck the ball, I see nothing of the ground but the rough tilt where I stand.
5. **A limited stroll.** In one window, I never take more than 20 steps on a green without putting there, wherever I go in between. I never lose a step without moving.
6. **A fair green.** Every green is gentle, and can be holed with an aim and a strength that I can choose.
7. **An honest review.** A miss is called high only on the uphill side of the cup, and I'm told that I habitually allow too little curve only if I mostly do.
8. **Never sent the wrong way.** A putt that missed high is never said to have too little curve, and one that missed low is never said to have too much, in its review or toward my habit. The same goes for a new putt that stops short on the high side or the low.
9. **A habit is told.** If I've played five greens or more, and two in three of my latest reads are ▼, I'm told of that habit. The same goes for ▲.
10. **A tee is judged once.** My tee is judged where it stood when I struck, and keeps that verdict in every sitting and window. One set on a green that I've already played is never counted.
11. **A tee is free.** Setting a tee tells me nothing about the ground, and costs no step. It changes no roll, outcome or mark.
12. **An honest feet page.** "You felt" shows only what my feet really showed on that stroll, and "Ball met" comes from the ground that my ball rolled on.
13. **Leafing leaves no trace.** Leafing through the greens puts nothing in my record, and takes nothing out.
14. **Same number, same green.** A green has the same ground and the same cup, however I came to it.
15. **No walking after the putt.** Once I've struck the ball, that stroll never changes.

## Other rules
- She feels the tilt across and along the line, each to the nearest whole percent. A step is one foot, and one that would leave the green is refused and costs nothing.
- There's no trail of earlier readings until the review. Her footprints stay on the green, but she has to remember what she felt there.
- Quitting before a putt gives her a fresh stroll, since only putts are saved. So does opening a second window, and her putt still counts as a first read.
- The cup is 9 to 15 ft straight ahead. A green's number fixes its ground.
- The aim moves by 2 in, up to 6 ft to either side of the cup. The strength is how far the ball would roll on level ground, and moves by 6 in, from 2 to 30 ft.
- A green's best putt drops at a pace that would take it about a foot past, which is 3 to 21 in. It needs 10 to 48 in of curve, toward the side of the cup that's uphill.
- A ball that's too fast runs over the cup without being turned, and the rough stops one that leaves the green.
- A ball that never gets level with the cup is short, however wide it stops. The review says how far to the side it came to rest, in whole inches, as in "37 in right, and 1 in short.", unless that rounds to 0 in or it's in the rough. The line fits an 80 by 24 window.
- Any other miss is high or low by the side on which it first draws level with the cup. Dead center counts as high.
- The high side is the one that's uphill at the cup itself. So a ball that passes beyond a crest can be high though it's lower than the cup, and the same goes for low beyond a hollow.
- A miss that draws level with the cup allowed too little curve (▼) just if it was aimed with over 2 in less than the best putt, and passed over 2 in wide on the low side. It allowed too much (▲) just if it was aimed with over 2 in more, and passed over 2 in wide on the high side. How wide it passed is the whole inches that the review prints.
- Any other such miss is ●. If it was aimed over 2 in from the best putt and passed over 2 in wide, it's "Too firm to judge the line." if it was stronger than the best putt at all, and otherwise "Too soft to judge the line." The rest are "Good line, too firm.", "Good line, too soft." or "Very nearly." A holed putt is ●.
- A short putt is ▼ if it was aimed with over 2 in less than the best putt, unless it stopped on the high side. It's ▲ if it was aimed with over 2 in more, unless it stopped on the low side. In those two cases it's ●, and is "Too soft to judge the line." whatever its strength.
- A short putt stopped on a side if it's 1 in or more to that side of the cup, rounded as the review prints it. That holds in the rough too, where the review prints no inches.
- A putt has the same mark in its review, in the row of marks and in the habit, in every sitting. A miss that was saved without its width is taken to have passed over 2 in wide, on the side that its outcome names. A short putt that was saved without where it stopped goes by its aim alone.
- A habit is judged on her first putt on each of her last 20 greens, once she has played 5. It has to show on more than half of them, and twice as often as its opposite.
- Her record outlasts a sitting.
- Putts from several windows are in the order that they were saved. A window takes in the others' putts whenever it saves one of its own.
- Trying a green again gives a fresh stroll, and counts in the record but not toward a habit. Moving on from a review goes to the lowest number that has no putt in this window's record.
- During the stroll, even with no steps left, she can leaf to the green whose number is one higher or one lower, played or not. Leafing below green 1 or above 9223372036854775807 changes nothing.
- A stroll that she leaves without putting is kept in that window, on every green and on a second try too. When she comes back, by leafing or by moving on, she has the same spot, steps, footprints, tee and lined-up putt. Only her putt on that green in that window ends it.
- On a green with no kept stroll she arrives with a fresh one, and the straight putt that suits its distance lined up.
- A green that she leaves without putting is still unplayed, and her first putt on it counts toward her habits.
- The stretch that bent the ball most is the three feet of its path whose turn moved it farthest off its line by the time it reached the cup.
- She has one tee, which is optional. During the stroll she can set it or move it to where she stands, even with no steps left. Every fresh stroll starts with none, and going back from aiming keeps it.
- The chart shows the tee as T while she strolls, aims and reviews, unless she, the ball or the cup cover it. The flag doesn't cover it, and nor does the ○ where the ball started. The stroll's panel says that it's set, even while she stands on it.
- The review prints "Bent most from A to B ft out". A and B are how far toward the cup that stretch begins and ends, ignoring left and right, each to the nearest whole foot.
- Her tee is N ft toward the cup, counted the same way, and negative behind the ball. The verdict is the first of these that applies: no tee, A − N ft too early if N is under A, N − B ft too late if N is over B, off to the side if it's over a foot from the marked stretch, and otherwise on it.
- Her record keeps whether each putt's tee was on it, early, late or aside. A putt that was saved before there were tees has none, and a verdict that was saved when A and B were straight distances from the ball stays as it is.
- The feet page takes the place of everything beside the chart. A review always opens on its usual page, even after she watches the putt again.
- The feet page has a row for each whole foot from the cup down to 0, with two side tilts. Rows A to B have a *, and her tee's row has a T. A tee behind the ball or beyond the cup has no row.
- "You felt" is what she felt that far toward the cup on this stroll, or "-" if she never stood there. Of several such spots it takes the nearest to the straight line, and on a tie the latest.
- "Ball met" is the tilt where her ball first got that far toward the cup, rounded as her feet would, or "-" if it never did. A ball that drops just before the cup's row is taken where it dropped.
- The feet page ends by counting her tees on the same first putts as her habit of curve, leaving out those with no tee. If it counts five or more, and over half are early, it tells her of that habit. The same goes for late and for aside.
- Which tee was the first on a green goes by the order of saving too. So until a failed save is made good, a window can count a tee on a green that she had played in another.
- If a save fails, she's warned and can play on. It's tried again at the next putt and at the end, and the program exits with 1 if that last try fails.
- If the record's file is damaged or can't be created, the program says so, changes nothing and doesn't start.
