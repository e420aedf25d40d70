# Reviews

## 2027-01-08, at b0ca0ca
No bug found.

### What I tried
- **Playing the built program in a terminal:** leafing at both ends of the numbers and outside the stroll, the green's edge, tees behind the ball and beyond the cup, walking keys in the review, 30 greens typed in one burst, shrinking the window during a roll, and closing the terminal just after a strike.
- **The record:** empty, cut short, with an id twice, a folder, a pipe, behind a link or a dangling one, and cut short, put back or deleted during a sitting. Six windows at once saved 60 putts of 60. A record of 50,000 putts plays and fits the screen.
- **Every putt that the keys can choose on greens 1 to 3,000,** 12.5 million in all, from a scratch caller. Each ball stopped, each line about its finish fit, and each stretch had 0 ≤ A < B ≤ the cup's distance. Greens up to 30,000 were all laid out. On greens 1 to 300 I also compared the advice with where the ball went.

### For the owner to decide
The first four follow NOTES.md, but could mislead her or lose her putts.

1. **Leafing undoes the limited stroll** (the open question in NOTES.md). On green 40, walk 18 ft and press `]` and `[`. She has 20 steps again, as often as she likes, and the putt still counts as her first read. SPEC.md asks for "a limited stroll".
2. **A short putt can be sent the wrong way.** On green 27, putt 22 in right at 10 ft 6 in. It stops "3 in left, and 1 in short", on the low side, and is told "Too much curve, good pace." and marked ▲. A short putt goes by its aim alone, so rule 8 doesn't cover it. On greens 1 to 300, 47 putts are told that within a foot of the cup's distance and over 3 in on the low side.
3. **"Good line" can be said of a wide miss.** On green 45, putt 32 in right at 28 ft 6 in. It passes 23 in high, and is "Good line, too firm." and ●.
4. **A failed save can cost her a putt, or change her first read.** If the record's file is damaged during a sitting and still is when she quits, she's warned, but the putts since then are kept nowhere. And with two windows on green 1: miss low in one while saving fails, put the file back, and then tee the bend and hole the review's best putt in the other. The second putt is saved first, so it's her read for good (● in place of ▼), and its tee counts.
5. **Esc and then `[` within an instant, while aiming, does nothing,** since a terminal begins an arrow key that way. With a pause between them both work.

### What's called proved
I made three slips in a scratch copy, and every claim was still proved. README.md now names each gap.
- `habit.count_of` leaves out some reads, so a habit isn't told. The claim that it's always told counts with that same function. Tests catch it.
- `Shot.bend_path` starts at the ball, so a tee is measured against the wrong part of the path. The verdict's claim uses that same function. A test catches it.
- `App.move` takes a step during the roll or the review, so "You felt" gains spots where she never stood before the putt (rule 12). No test catches it. The committed program doesn't do this.

## 2027-01-08, at bbf8962
No bug found. The code is the same as in the review above, so I looked where that one didn't, and its five cases still stand.

### What I tried
- **Files that resemble a record:** another program's JSON, a record inside another object, a record twice over, and misspelled, extra or repeated fields. Each was refused and left as it was. A record with a byte-order mark, or indented with CRLF, opened with its putt.
- **Starting it:** green numbers out of range, record names that are empty, very long or not UTF-8, a missing folder, empty or unset `HOME`, empty or relative `XDG_STATE_HOME`, and no terminal.
- **Stopping it:** `q` or Ctrl-C in the same burst as the strike, four signals during the roll, and Ctrl-Z and `fg`. Each kept the putt once. So did a file that couldn't grow until just before quitting. Thirty SIGKILLs around the save never damaged the record, and only those within about 2 ms of the key missed the new putt.
- **Odd keys:** Space or Enter held down, pasted text, a terminal's own reply, and 18,000 random bytes. Nothing panicked, a held Space struck once, and the paste did nothing.
- **Whether the marked stretch really bent the ball most.** In a scratch model, I rolled the best putts of greens 1 to 1,000 again with the side slope taken out of each three feet in turn. The marked stretch always moved the ball the way that the review says, and within 1.3 in as far as any other did.
- **The advice on pace,** against where the ball stopped, for 372,300 putts on greens 1 to 300.

### For the owner to decide
1. **Where two stretches bend the ball about equally, one key turns the tee's verdict.** On green 39, tee 2 ft out on the line. 18 in right at 13 ft is holed, with "Bent most from 1 to 4 ft out" and "Your tee was on it. Well chosen." 20 in right at 13 ft is holed too, with "from 6 to 9 ft out" and "Your tee was 4 ft too early.", which counts toward a habit. Both say "That took the ball 5 in left." This follows NOTES.md. On 32 of greens 1 to 1,000, the stretch moves 5 ft or more between the best putt and a holed one that's one key from it.
2. **A short putt can be "too firm".** On green 109, 72 in right at 9 ft stops "59 in right, and 1 ft 7 in short", and is told "Too much curve, too firm." On green 166, 72 in right at 8 ft 6 in stops 2 ft 10 in short, with "good pace". Pace goes by the best putt's strength, give or take 6 in, and not by where her ball stopped. That's fair advice once she mends her aim, but neither NOTES.md nor README.md gives the rule. I saw it only with an aim over a foot from the best.
3. **With Caps Lock on, letter keys do nothing,** even `q`. Ctrl-C still quits.
