# Reading Greens by Foot

This is a practice green in your terminal, for a golfer who wants to learn how a putt will curve. You walk around the putt and feel the slope underfoot, commit to an aim and a strength, and only then see the contours. Over many greens, it tells you whether you habitually allow too little curve or too much.

It needs a terminal of at least 80 by 24, with a font that has Braille dots. The review's shading needs 256 colors or more.

## Play one green
Build the program, and start it on green 4 with a record that's just for this example.

    stet build
    tmp/main --green 4 --record tmp/guest.json

1. **Stroll.** You start at the ball with 20 steps of one foot, and the screen shows only the tilt where you stand. Press ↑ seven times, and it says "Falls right 4%".
2. **Set a tee, if you like.** The tee is your guess at where the ball will bend most. Press `t` to push it in here.
3. **Aim.** Press Enter, and then ← seven times, which aims 14 in left of the cup. The strength is how far the ball would roll on level ground. Leave it at 14 ft.
4. **Putt.** Press Space, and watch the ball roll.

When the ball stops, the review shows the contours, your path and the best putt's. Beside them it says:

    Missed low
    10 in right, and 2 ft 4 in past.

    ⠒⠒ You   14 in left, 14 ft
    ⠒⠒ Best  30 in left, 13 ft
    Too little curve, too firm.

    ⠒⠒ Bent most from 6 to 9 ft out
    That took the ball 9 in right.
    Your tee was on it. Well chosen.

"Low" means that the ball passed on the cup's downhill side. Your record is below the review, and it now has one mark, ▼. Your first putt on each green gets one of three marks:

- ▼ means that you allowed too little curve.
- ● means that your line was good, or that your pace made it impossible to judge.
- ▲ means that you allowed too much curve.

Press `f` for the feet page, which sets what you felt beside what the ball met, and says whether you habitually tee the wrong spot. Then press `n` for the next green, or `q` to quit. With no options, `tmp/main` uses your own record, and starts on the first green that you haven't played.

## The keys
| Stage | Keys |
|-|-|
| Stroll | Arrows walk, `t` sets the tee, and Enter takes aim. `]` and `[` leaf to the green whose number is one higher or one lower. |
| Aim | ← and → aim, ↑ and ↓ set the strength, and Space putts. Esc goes back to any steps that you have left. |
| Roll | Enter skips to the review. |
| Review | `n` goes to the next green, `r` tries this one again, and `v` watches the putt again. `f` turns to the feet page, and back. |

`wasd` and `hjkl` work as arrows, and `q` quits. A capital does what its small letter does.

## How far to trust the review
The review judges your pace against the best putt's strength, give or take 6 in, and not by where your ball stopped. So a putt that's aimed far off can stop short and still be "too firm". The exception is when your aim erred one way and your ball the other, and you're told "Too firm to judge the line." or "Too soft to judge the line." Then a short putt is always too soft, and a miss is too firm if it was any stronger than the best putt.

Where two stretches bend the ball about equally, only the greater is marked and judges your tee. So two putts that are nearly the same can give one tee different verdicts.

## Your record
Each putt is saved as you strike it, in `greens/record.json` under `$XDG_STATE_HOME`, or else `%LOCALAPPDATA%` or `~/.local/state`. Delete that file between sittings to start afresh.

If a save fails, you're warned, and it's tried again at your next putt and when you quit. If saving still fails when you quit, the unsaved putts are lost. A putt that's saved late counts as played late, so one that another window saved on that green in the meantime becomes your first read.

## What's proved
These hold for every input. They're about what the program works out, and not about how the screen draws it or rounds it to whole inches and percents. NOTES.md has the rules in full.

- The tilt that you feel, the roll of your ball and the review's heights all come from the green you're on. A green depends only on its number, and a roll only on the green, the aim and the strength.
- Before you putt, the picture shows nothing of the ground but the tilt where you stand.
- In one window, you get 20 steps on a green until you putt there. A stroll that you leave is kept as it was, and none changes after the strike.
- Each strike adds exactly one putt to your record, so long as its random id is new. A save keeps every putt that it read from the file, and adds just those that the file lacked.
- A putt is called holed, short, high or low by what its ball did. A new putt's mark and advice never send you farther to the side where it ended, and a putt that doesn't drop is praised only if your aim or your ball was within 2 in.
- You're told of a habit of curve only if most of your latest first putts were aimed that way. You're always told if there are at least five, and two in three have that mark.
- A tee costs no step and changes no mark. Its verdict follows from the stretch that's marked, and any habit of teeing from those verdicts.
- The feet page's tilts are this green's, where you stood and where your ball rolled.

Fair greens are checked at run time, and it's proved that no green skips the check. Each has to be no steeper than 4.5% at any whole foot, and its best putt has to drop. That putt has to be one that you can line up, with 10 to 48 in of curve toward the cup's uphill side, and a pace that would take it 3 to 21 in past.

## What's only tested
- Tests check that the slope, the roll and the heights agree, that greens are gentle between the whole feet, that every ball stops, and when a ball drops.
- They check that a green's number has a fair layout, and that greens and putts stay the same from one version to the next.
- They check how pace is judged, which green `n` picks, and which part of the ball's path is marked as the stretch that bent it most.
- They check what each key does, where the green's edge is, and that the screen's words and pictures are true, fit the window, show with few colors and give nothing away before the putt.
- They check that ids are new, that the record's file is read rightly, that older records keep their marks and verdicts, and that saves reach the disk, even with several windows, crashes and a failing disk.

It isn't proved that the program can't crash.
