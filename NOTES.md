# Notes

## Open questions
None.

## Rules that must always hold
1. **Same ground.** The tilt I feel, the roll of my ball and the contours in the review all come from the same ground.
2. **Same green, same path.** A green's number fixes its ground and its cup, however I came to it. The same aim and strength on it always roll the same way.
3. **Counted once.** Every putt I strike is in my record exactly once, as holed, missed high, missed low or short. Quitting, watching it again or playing in two windows doesn't change that, and leafing through the greens puts nothing in and takes nothing out. A putt stays there with the outcome that it had, even if an older version saved it.
4. **No peeking.** Until I've struck the ball, I see nothing of the ground but the rough tilt where I stand.
5. **A limited stroll.** In one window, I never take more than 20 steps on a green without putting there, wherever I go in between. I never lose a step without moving. Once I've struck the ball, that stroll never changes.
6. **A fair green.** Every green is gentle, and can be holed with an aim and a strength that I can choose.
7. **An honest review.** A miss is called high only on the uphill side of the cup, and I'm told that I habitually allow too little curve only if I mostly do.
8. **Never sent the wrong way.** A putt that missed high is never said to have too little curve, and one that missed low is never said to have too much, in its review or toward my habit. The same goes for a new putt that stops short on the high side or the low.
9. **A habit is told.** If I've played five greens or more, and two in three of my latest reads are ▼, I'm told of that habit. The same goes for ▲.
10. **A tee is judged once.** My tee is judged where it stood when I struck, and keeps that verdict in every sitting and window. One set on a green that I've already played is never counted.
11. **A tee is free.** Setting a tee tells me nothing about the ground, and costs no step. It changes no roll, outcome or mark.
12. **An honest feet page.** "You felt" shows only what my feet really showed on that stroll, and "Ball met" comes from the ground that my ball rolled on.

## Other rules

### The green and the stroll
- The cup is 9 to 15 ft straight ahead. Its high side is the one that's uphill at the cup itself, even where a crest or a hollow lies beyond.
- She feels the tilt across and along the line, each to the nearest whole percent. Her footprints stay on the green, but earlier readings don't until the review. A step that would leave the green is refused.
- She can leaf during the stroll, even with no steps left, to a green that's played or not. Leafing below green 1 or above 9223372036854775807 changes nothing. `n` goes to the lowest number that has no putt in this window's record.
- Each window keeps her stroll on a green, on a second try too, until she putts on that green in that window or quits. When she comes back, by leafing or by `n`, she has the same spot, steps, footprints, tee and lined-up putt. Otherwise she arrives at the ball with 20 steps, no tee and the straight putt that suits the distance. Trying a green again gives her a fresh stroll too, but leaves her last putt lined up.

### The putt
- The aim moves by 2 in, up to 6 ft to either side of the cup. The strength moves by 6 in, from 2 to 30 ft.
- A ball that's too fast runs over the cup without being turned, and the rough stops one that leaves the green.
- A ball that never gets level with the cup is short, however wide it stops. Any other miss is high or low by the side on which it first draws level, and dead center counts as high.
- A miss is measured where it first draws level, and a short putt where it stops, in whole inches to the side of the cup. The review prints that, except for a short putt that's 0 in wide or in the rough.

### The line and its mark
- A putt's line is judged by the first of these that applies. Its mark is the same in the review, the row of marks and the habit, in every sitting.
  1. The line is good (●) if the putt dropped, was aimed within 2 in of the best putt, or drew level within 2 in of the cup. Unless it dropped, it's "Very nearly." with good pace, and otherwise "Good line".
  2. It can't be judged (●) if her aim erred toward one side, and the ball was 1 in or more to the other.
  3. Otherwise it had too little curve (▼) or too much (▲), as her aim did.
- A miss that was saved without its width is taken to have passed over 2 in wide, on the side that its outcome names. A short putt that was saved without where it stopped goes by its aim alone.

### The tee
- She has one tee. During the stroll she can set it or move it to where she stands, even with no steps left, and going back from aiming keeps it.
- The chart shows it as T while she strolls, aims and reviews, unless she, the ball or the cup cover it. The flag doesn't cover it, and nor does the ○ where the ball started. The stroll's panel says that it's set, even while she stands on it.
- The stretch that bent the ball most is the three feet of its path whose turn moved it farthest off its line by the time it reached the cup. In "Bent most from A to B ft out", A and B are how far toward the cup it begins and ends, ignoring left and right, each to the nearest whole foot.
- Her tee is N ft toward the cup, counted the same way, and negative behind the ball. The verdict is the first of these that applies: no tee, A − N ft too early if N is under A, N − B ft too late if N is over B, off to the side if it's over a foot from the marked stretch, and otherwise on it. A putt that was saved before there were tees has none.

### The feet page
- It takes the place of everything beside the chart. A review always opens on its usual page, even after she watches the putt again.
- It has a row for each whole foot from the cup down to 0, with two side tilts. Rows A to B have a *, and her tee's row has a T. A tee behind the ball or beyond the cup has no row.
- "You felt" is what she felt that far toward the cup on this stroll, or "-" if she never stood there. Of several such spots it takes the nearest to the straight line, and on a tie the latest.
- "Ball met" is the tilt where her ball first got that far toward the cup, rounded as her feet would, or "-" if it never did. A ball that drops just before the cup's row is taken where it dropped.

### Habits and the record
- Her reads are her first putts on each of her last 20 greens, however often she strolled them before. A second try counts in the record, but isn't a read.
- A habit of curve takes five reads. It has to show on more than half of them, and twice as often as its opposite.
- The feet page ends by counting the tees of her reads. If there are five or more, and over half are early, it tells her of that habit. The same goes for late and for aside.
- Putts from several windows are in the order that they were saved, which decides the first putt and the first tee on a green. A window takes in the others' putts whenever it saves one of its own. So until a failed save is made good, it can count a putt and a tee on a green that she had played in another.
- The program exits with 1 if its last try to save fails. If the record's file is damaged or can't be created, it says so, changes nothing and doesn't start.
