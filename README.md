# Reading Greens by Foot

A practice green in your terminal. Walk around a putt and feel the slope underfoot, commit to an aim and a strength, and only then see the contours. The review marks the stretch that bent the ball most, and says whether you teed it. Its feet page sets what you felt beside what the ball met, and your record shows whether you habitually allow too little curve, or tee the wrong spot.

    stet build
    tmp/main                                  # starts on the first green that you haven't played
    tmp/main --green 45 --record guest.json   # a green of your choice, and a separate record

It needs a terminal of at least 80 by 24, with a font that has Braille dots. The review's shading needs 256 colors or more.

| Stage | Keys |
|-|-|
| Stroll, for up to 20 steps | Arrows walk, `t` pushes a tee in where you think the ball will bend most, and Enter takes aim. `]` and `[` leaf to the green whose number is one higher or one lower. |
| Aim | ← and → aim, ↑ and ↓ set the strength, and Space putts. Esc goes back to any steps that you have left. |
| Roll | Enter skips to the review. |
| Review | `n` goes to the next green, `r` tries this one again, and `v` watches the putt again. `f` turns to the feet page, and back. |

`wasd` and `hjkl` work as arrows, and `q` quits. A capital does what its small letter does.

A stroll that you leave without putting is kept in that window. Come back by `[`, `]` or `n`, and you have the same spot, steps, footprints, tee and lined-up putt. A putt ends that stroll, and quitting or opening another window gives you a fresh one.

The review judges your pace against the best putt's strength, give or take 6 in, and not by where your ball stopped. So a putt that's aimed far off can stop short and still be "too firm". The exception is when your aim erred one way and your ball the other, and you're told "Too firm to judge the line." or "Too soft to judge the line." Then a short putt is always too soft, and a miss is too firm if it was any stronger than the best putt.

Where two stretches bend the ball about equally, only the greater is marked and judges your tee. So two putts that are nearly the same can give one tee different verdicts.

Each putt is saved as you strike it, in `greens/record.json` under `$XDG_STATE_HOME`, or else `%LOCALAPPDATA%` or `~/.local/state`. Delete that file between sittings to start afresh.

If a save fails, you're warned, and it's tried again at your next putt and when you quit. If saving still fails when you quit, the unsaved putts are lost. A putt that's saved late counts as played late, so one that another window saved on that green in the meantime becomes your first read.

## What's proved
The proofs are about what the program works out. They don't cover which key does what, rounding to whole inches and percents, or how an answer is worded and drawn, unless a rule below says so. Those are only tested. Nor do they say that a ball always stops, or that the program can't crash.

- **Same ground.** The tilt that you feel, the roll of your ball and the review's heights and slopes all come from the green you're on. The tilt is taken where you stand, and the ball is the putt that you lined up. Working out a slope from the ground is only tested.
- **Same putt, same path.** A green depends only on its number, however you came to it. A roll depends only on the green, the aim and the strength. Only moving on or leafing changes your green.
- **Counted once.** Each strike adds exactly one putt to the end of your record, with its green, your aim, its outcome, how wide it passed or stopped, and your tee's verdict. That relies on each putt's random id being new. You can't get to a roll or a review without striking, the four counts add up to the number of putts, and nothing else that you do in that window changes the record.
- **Saving.** A save keeps every putt that it read from the file, in order, and adds just those that the file lacked. A window that takes in other windows' putts keeps its own, and follows the file's order. Nothing else uses files, except to make the record's folder. That a save happens, and reaches the disk, is only tested.
- **No peeking.** Before the putt, the picture depends only on the cup's distance, your stroll, the tilt where you stand and the putt that you've lined up. On a new green that putt is straight, and set by the distance alone. The screen looks up no height or slope until the review. That the words give nothing else away is only tested.
- **A limited stroll.** A stroll has 20 steps of one foot. In one window, until you putt on that green, only walking there spends a step and nothing gives one back, wherever you go in between. A step that you have left is refused only at the green's edge, whose shape is only tested.
- **Your stroll is kept.** A green that you leave without putting keeps your spot, steps, footprints, tee and lined-up putt, whatever you do on the others. You get them back when you return, by leafing or by `n`. On a green that you haven't strolled, or where a putt ended your last stroll, you arrive at the ball with 20 steps, no footprints, no tee and the straight putt for that distance.
- **Leafing** during the stroll takes you to the green whose number is one higher or one lower, even with no steps left. It leaves your record as it is. Past the first or the last number, or outside the stroll, it changes nothing. Finding the lowest unplayed green for `n` is only tested.
- **You can always line up the best putt.** Your aim and strength change by one step at a time, up to their limits, and the best putt is on those same steps.
- **An honest review.** A putt is holed exactly when the ball drops, and short exactly when it neither drops nor gets level with the cup. Any other is low if it first draws level on the cup's downhill side, and otherwise high. Curve is counted toward the cup's uphill side.
- **Your read.** A low miss allowed too little curve exactly when you aimed with over two inches less than the best putt, and it passed over two inches wide. A high miss allowed too much in the same way. A miss that was saved without its width counts as wide. A short putt goes by its aim, but isn't blamed if it stopped an inch or more to the other side of the cup. One that was saved without where it stopped goes by its aim alone. A holed putt is never blamed.
- **Never sent the wrong way.** A new putt that misses low, or stops short an inch or more on the low side, is never marked or told "Too much curve". Nor is one on the high side marked or told "Too little curve".
- **Praise is earned.** You're told "Good line" or "Very nearly." only if your aim was within two inches of the best putt's, or your miss passed within two of the cup. Any other ● that doesn't drop is "Too firm to judge the line." if it got level with the cup and was stronger than the best putt, and otherwise "Too soft to judge the line."
- **Your habit** is judged on your first putt on each of the last 20 greens that were new to your record. You're told that you allow too little curve only if most of those were low or short, with less curve than the best putt. You're always told if there are at least five, and two in three are counted as too little, though that counting is only tested. The same goes for too much, with high in place of low.
- **Your tee** goes in where you stand, only during the stroll, and costs no step. It stays there for the rest of that stroll unless you move it, and a fresh stroll has none. It doesn't change what you feel, the putt that you've lined up or that putt's mark.
- **The tee's verdict** goes by A and B in "Bent most from A to B ft out", which are how far toward the cup that stretch begins and ends, to the nearest foot. A tee short of A is early, and one past B is late. Any other is on it if it's within a foot of the stretch, and otherwise off to the side. Finding the stretch, and which part of the ball's path it covers, are only tested.
- **The feet page.** "You felt" is this green's tilt where you stood that far out on this stroll, and is blank only if you never did. Of several such spots it takes the nearest to the straight line, and on a tie the latest. Once you've struck the ball, that stroll never changes, so you can't add spots by walking during the roll or the review. "Ball met" is this green's tilt where the ball first got that far, or on the cup's row where it dropped. A review always opens on its usual page.
- **Your habit of teeing** is judged on the same first putts as your habit of curve. You're told of one exactly when at least five of them had a tee, and over half of those tees erred the same way.

## What's checked at run time
Each green is checked as it's made, and another layout is drawn if it fails. It has to be no steeper than 4.5% at any whole foot, and its best putt has to drop. That putt needs 10 to 48 inches of curve toward the cup's uphill side, and a pace that would take it 3 to 21 inches past. It's proved that no green skips these checks. That every number has a layout that passes them is only tested.

## What's only tested
- That the slope, the roll and the heights agree. Tests compare the tilt and the ball's energy with the heights.
- That the screen shows the ground truly. Tests read the words, the soles, the arrows, the contours, the shading and the paths off the screen, on generated greens, and compare them with that green's heights and rolls. The words and the soles are tried on every tilt up to 5% each way.
- That nothing on the chart vanishes into its background with 16 or 256 colors, and that the review's lines can be told apart even with none.
- That greens are gentle between the whole feet too, that every ball stops, and when a ball drops.
- That a green and a putt stay the same from one version to the next.
- Finding the stretch that bent the ball most.
- The keys, and the words of the review and the record, including how wide a short putt stopped and that its line fits, and that the stroll's hint, its key line and the feet page fit.
- That a putt keeps its mark and its tee's verdict in later sittings, even a verdict from before the stretch was counted toward the cup, and that a record from before widths, tees or a short putt's side were saved still opens.
- That ids are new, reading the record's file, and saving with several windows at once, crashes and a failing disk.
