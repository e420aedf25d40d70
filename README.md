# Reading Greens by Foot

A practice green in your terminal. Walk around a putt and feel the slope underfoot, commit to an aim and a strength, and only then see the contours. The review marks the stretch that bent the ball most, and your record shows whether you habitually allow too little curve.

    stet build
    tmp/main                                  # starts on the first green that you haven't played
    tmp/main --green 45 --record guest.json   # a green of your choice, and a separate record

It needs a terminal of at least 80 by 24, with a font that has Braille dots.

| Stage | Keys |
|-|-|
| Stroll, for up to 20 steps | Arrows walk, and Enter takes aim. |
| Aim | ← and → aim, ↑ and ↓ set the strength, and Space putts. Esc goes back to any steps that you have left. |
| Roll | Enter skips to the review. |
| Review | `n` goes to the next green, `r` tries this one again, and `v` watches the putt again. |

`wasd` and `hjkl` work as arrows, and `q` quits.

Each putt is saved as you strike it, in `greens/record.json` under `$XDG_STATE_HOME`, or else `%LOCALAPPDATA%` or `~/.local/state`. Delete that file between sittings to start afresh.

## What's proved
- A strike adds exactly one to the record, under the outcome of the ball that then rolls, and the four counts always add up to the number of putts. That relies on each strike's random id being new. Walking, aiming, watching again and moving on leave the record alone, and merging two records loses, changes and invents nothing.
- A putt is called holed just when its roll drops, and short just when it neither drops nor gets level with the cup.
- A stroll has at most 20 steps, each of which moves you one foot.
- Of the putts that a habit is judged on, you're told that you allow too little curve only if most were misses with less curve than the best putt. You're always told if there are at least five, and two in three missed with over two inches too little. Choosing those putts is only tested.

The compiler checks that a roll depends on nothing but the ground, the cup, the aim and the strength, so an identical putt follows an identical path.

## What's checked at run time
Each green is checked, as it's made, to be holed by its best putt.

## What's only tested
- That the tilt you feel, the roll and the contours agree. They read one description of the ground, and tests compare the tilt and the ball's energy with its heights.
- That greens are gentle, that every ball stops, and that the keys can choose the best putt.
- Telling high from low, and finding the stretch that bent the ball most.
- The screen and its keys, including that nothing but the tilt shows before the putt.
- Saving, with several windows at once, crashes and a failing disk.
