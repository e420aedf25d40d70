# Reading Greens by Foot

A practice green in your terminal. Walk around a putt and feel the slope underfoot, commit to an aim and a strength, and only then see the contours. The review marks the stretch that bent the ball most, and says whether you teed it. Its feet page sets what you felt beside what the ball met, and your record shows whether you habitually allow too little curve, or tee the wrong spot.

    stet build
    tmp/main                                  # starts on the first green that you haven't played
    tmp/main --green 45 --record guest.json   # a green of your choice, and a separate record

It needs a terminal of at least 80 by 24, with a font that has Braille dots. The review's shading needs 256 colors or more.

| Stage | Keys |
|-|-|
| Stroll, for up to 20 steps | Arrows walk, `t` pushes a tee in where you think the ball will bend most, and Enter takes aim. `]` and `[` leaf to the green whose number is one higher or one lower. |
| Aim | ← and → aim, ↑ and ↓ set the strength, and Space putts. Esc goes back to any steps that you have left. |
| Roll | Enter skips to the review. |
| Review | `n` goes to the next green, `r` tries this one again, and `v` watches the putt again. `f` turns to the feet page, and back. |

`wasd` and `hjkl` work as arrows, and `q` quits.

Each putt is saved as you strike it, in `greens/record.json` under `$XDG_STATE_HOME`, or else `%LOCALAPPDATA%` or `~/.local/state`. Delete that file between sittings to start afresh.

## What's proved
Each proof is about the calls that return, so none says that a ball stops or that the program can't panic.

- **Same ground.** The tilt that you feel is taken from the green you're on, where you stand. The ball that you watch and review is the putt that you lined up, rolled on that green. Every height and slope that the review looks up is that green's. Working out a slope and drawing it are only tested.
- **Same putt, same path.** Your green is always the one that its number stands for, however you came to it, and only moving on or leafing changes it. The compiler checks that a green depends on nothing but its number, and a roll on nothing but the ground, the cup, the aim and the strength.
- **Counted once.** A strike adds exactly one attempt to the end of the record, with that green's number, your aim, the outcome of the ball that then rolls and how wide it passed. That relies on its random id being new. Only a strike takes you past your stroll and your aiming, the four counts add up to the number of putts, and walking, aiming, watching again, leafing and moving on leave the record alone.
- **Saving.** What a save writes keeps every attempt that it read from the file, in order, and adds just those that the file lacked. No other code uses files, except to make the record's folder. A window that takes in other windows' putts keeps its own, and follows the file's order. That a save happens, and reaches the disk, is only tested.
- **No peeking.** Before the putt, the picture of the green depends only on the cup's distance, your stroll, the tilt where you stand and the putt that you've lined up, which on a new green starts out straight and set by the distance alone. Nothing on the screen looks up a height or a slope until the review. That the words give nothing else away is only tested.
- **A limited stroll.** A stroll has 20 steps. Each moves you one foot, and until you putt or leave that green, nothing else spends one or gives one back. A stroll isn't kept, so leafing away and back gives you a new one, as starting the program again does. A step that you have left is refused only at the green's edge, whose shape is only tested.
- **Leafing** during the stroll takes you to the green whose number is one higher or one lower, however many steps you have left. You arrive at the ball, with 20 steps, no footprints, no tee, the straight putt for that distance and the same record. Past the first or the last number, or outside the stroll, it changes nothing. Which key goes which way, and finding the lowest unplayed green for `n`, are only tested.
- **Choosing the best putt.** Your putt and the best one keep to the same steps of aim and strength, and each move changes yours by one step, up to its limits.
- **An honest review.** A putt is holed just when its roll drops, and short just when it neither drops nor gets level with the cup. Any other is low just when it first draws level on the side that the ground at the cup falls to, and otherwise high. Curve is counted toward the uphill side.
- **Your read.** A miss that draws level with the cup allowed too little curve just when it was aimed with over two inches less than the best putt and passed over two inches wide on the low side. The same goes for too much and the high side. A miss that was saved without its width counts as wide. A short putt goes by its aim alone, and a holed one is never blamed. The advice is never "Too little curve" for a high miss, or "Too much curve" for a low one. Rounding to whole inches, the rest of its words, and putting it and the marks on the screen are only tested.
- **Your habit** is judged on your first putts on your last 20 greens. You're told that you allow too little curve only if most of those were low or short, with less curve than the best putt. You're always told if there are at least five, and two in three allowed too little. The same goes for too much, with high in place of low. Putting the verdict into words is only tested.
- **Your tee** goes in where you stand, only during the stroll, and costs no step. It stays there until you move it or have a fresh stroll, which has none. Setting it changes neither what you feel nor the putt that you've lined up, and a putt's mark doesn't depend on its tee.
- **The tee's verdict** is early just if it's short of the stretch's first whole foot, and otherwise late just if it's past the last. It's on it just if it's between those and within a foot of the stretch. A strike records the verdict for where the tee then stood, and saving keeps it as it does the rest of the attempt. Those feet are how far toward the cup the stretch's ends are, each rounded to a whole foot. Printing them, drawing the T and the verdict's words are only tested.
- **The feet page.** What you felt at a distance is this green's tilt at a spot where you stood that far out on this stroll: the nearest to the line, and on a tie the latest. There's none just if you never stood that far out. What the ball met is the same green's tilt where it first got that far, or for the cup's row where it dropped. A review always opens on its usual page. Rounding the tilts, and putting them and the marks in their rows, are only tested.
- **Your habit of teeing** is judged on the same first putts as your habit of curve, so only a green's first putt in your record can count. It's found just if at least five of them had a tee, and over half of those erred the same way. Putting it and the counts into words is only tested.

## What's checked at run time
Each green is checked as it's made, and another layout is drawn if it fails. It has to be no steeper than 4.5% at any whole foot, and be holed by its best putt, with 10 to 48 inches of curve toward the uphill side of the cup and 3 to 21 inches to spare. It's proved that no green gets by without meeting those. That one is always found is only tested.

## What's only tested
- That the slope, the roll and the heights agree. Tests compare the tilt and the ball's energy with the heights.
- That the screen shows the ground truly. Tests read the words, the soles, the arrows, the contours, the shading and the paths off the screen, on generated greens, and compare them with that green's heights and rolls. The words and the soles are tried on every tilt up to 5% each way.
- That nothing on the chart vanishes into its background with 16 or 256 colors, and that the review's lines can be told apart even with none.
- That greens are gentle between the whole feet too, that every ball stops, and when a ball drops.
- That a green and a putt stay the same from one version to the next.
- Finding the stretch that bent the ball most.
- The keys, and the words of the review and the record, including how wide a short putt stopped and that its line fits, and that the stroll's hint, its key line and the feet page fit.
- That a putt keeps its mark and its tee's verdict in later sittings, even a verdict from before the stretch was counted toward the cup, and that a record from before widths or tees were saved still opens.
- That ids are new, reading the record's file, and saving with several windows at once, crashes and a failing disk.
