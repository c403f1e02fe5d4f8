# Reviews

## 2027-01-08, of commit 5014954

One bug was found. Boards and bins are counted from 1.

### Bug: the page jumps in the middle of the first stroke, which loses or bends the sketch

It happens in a narrow window, where the words are under the cabinet, whenever "Lift the curtain" is partly or wholly below the window's edge.

**Input.** Open `/?show=1` in a window of 640 by 700. Press "Drop the beads", wait for the last bead, and don't scroll. The whole curtain is in view. With the mouse, drag in one stroke from the floor of bin 3, straight up to half the curtain's height at bin 8, and straight down to the floor of bin 13. On the screen that's (139, 628), (283, 492) and (427, 628), in 40 small moves.

**The right answer** is the sketch 0 0 0 4 8 12 16 20 16 12 8 4 0 0 0 0 0, which the same stroke gives at 1280 by 912 and at 390 by 664. README.md says that the heap is drawn on the curtain with a mouse or a finger, so the curtain has to hold still under them.

**What it did.** As soon as the line left the floor, the page scrolled by 339 pixels. The rest of the stroke fell below the curtain, and the sketch ended up blank. Scrolling back up and drawing again did the same. Where less of the button is hidden, the jump is smaller, and the player gets a different pile from the one that they drew.

| Window | Drawn with | Jump, in pixels | The sketch, in bins 4 to 12 |
|-|-|-|-|
| 640 by 700 | mouse | 339 | blank |
| 500 by 600 | mouse | 333 | blank |
| 540 by 620 | finger | 338 | blank |
| 683 by 740 | mouse | 24 | 1 6 13 18 24 18 13 6 1 |
| 375 by 553, scrolled to the top first | finger | 29 | 0 3 12 20 30 20 12 3 0 |
| 412 by 604, scrolled to the top first | finger | 26 | 0 5 12 20 26 20 12 5 0 |

### For the owner to decide

These break no rule, or are deliberate, but could mislead or annoy a player.

1. **Should a sketch with both humps in the wrong places get a tick?** On show 85, board 3, the heap is 2 0 8 10 3 4 1 0 0 2 5 20 27 13 4 1 0. The sketch 0 0 0 0 3 11 21 16 6 1 0 0 0 5 18 16 3 is empty at the heap's peak. It scores 257, "The beads fooled you", and yet gets three ticks, the first of them "You caught the broad shape", since its center and its width match.
2. **Should a tip give way when it contradicts the verdict?** On show 503, board 3, a Chute, the sketch 0 0 0 0 10 20 40 20 10 0 0 0 0 0 0 0 0 is told "You missed a second hump" of 17 beads, and then to "give the far-off beads only a sliver". About one Chute in 74 has two humps. On show 2, board 5, a Funnel, all 100 beads in bin 11 are told to draw it "taller and narrower". Both are what the ticket asked for.
3. **Should a line and its mirror image make mirrored piles?** A tie in rounding always goes left, so a level line over bins 5 to 12 makes 13 12 13 12 13 12 13 12. That moves its center 0.04 bins to the left, which can decide a verdict that's on the edge of a rule. README.md's "left and right are judged alike" holds of the beads, and not of the line.
4. **Should a short phone stay on the cabinet when the verdict comes?** At 375 by 553, 360 by 560 and 412 by 604, the page scrolls down by over 300 pixels as the hops end. So the doors open on the ramps out of sight, and the marks for the centers are hidden too, until the player scrolls back or picks a finding.

These gaps, which README.md names, are as it describes them:

- A Roof with one hump gets half of its tip (show 61, board 2). That's README.md's open question.
- A hump that's drawn with all of its beads, but too far off, is called missed. On show 1, board 3, the sketch 0 0 0 0 0 0 10 16 6 0 4 25 25 10 4 0 0 is told "32 beads piled up on the left, where you drew 10".
- A board whose save fails gets the notice, and stays out of the record even after storage works again.
- A reload loses an unlifted sketch. "Five new boards" at the end of a friend's show replaces the tab's own unfinished show, without asking.

### What was tried

- **The rules, as JavaScript,** against a separate model in Python, for 9,000 sketches on 1,500 boards. The beads, the score, the three headlines, whether there's a tip and whether it speaks of a hump all agreed.
- **The built site in Chromium,** with mouse, touch and key events, in about twenty sizes of window: whole shows, double clicks, a stroke that leaves the canvas, a lift in mid-stroke, a stroke of 2,400 moves, keys behind a dialog, and Escape through two dialogs.
- **Saving:** 105 boards from two tabs in turn, which left the right 100 and the right averages; failed saves, with another tab playing and the record being cleared; a reload within 30 ms of a lift, which the browser asks about; and damaged guesses and settings.
- **Links** with negative, padded, garbled and 64-bit numbers.
- **The proofs,** with slips planted in a copy. `stet prove` still passed with wrong headlines, two findings left out, the wrong hump in the sentence on a missed one, width judged before center, any wider sketch called too wide, a save that erases the record, and a second handler that writes to it. The committed code has none of these, but README.md's account of what's proved ruled some of them out.

Not tried: other browsers, a real phone, a screen reader, the sound, or a page that Back restores.

## 2027-01-08, a second review, of commit ce80efb

This one looked where the first didn't. It found two bugs, both in display settings that people with poor sight use, and no wrong score or lost data. The first review's bug is still there. Boards and bins are counted from 1, and "the bell" is the sketch 0 0 0 4 8 12 16 20 16 12 8 4 0 0 0 0 0.

### Bug 1: in a zoomed window, the beads fall out of sight

**Input.** Open `/?show=1` in a window of 512 by 250, which is what 1280 by 625 becomes at a zoom of 250%. Press "Drop the beads", and touch nothing.

**The right answer** is that the slot is in view. README.md says to "watch the slot", the beads fall only once, and the slot is only 32 pixels tall.

**What it did.** The page scrolled to the foot of the cabinet and stayed there, showing only the curtain and the frame. The whole slot was above the window, by 59 pixels, while the beads fell at four a second. The words "Watch the slot" were out of sight too. It did the same at 455 by 220 and at 533 by 290, but not at 640 by 312. The player can scroll up, but has missed the beads that fell meanwhile.

### Bug 2: in a high-contrast theme, the verdict on the shape can't be read, and the record's chart is empty

**Input.** Turn on forced colors with a light theme. I used Chromium's emulation of `forced-colors: active`, which is what Windows' contrast themes set. Draw the bell on show 2, board 1, lift the curtain, and then open "Your record".

**The right answer** is a legible "You drew it too far right", like the other two findings, and a chart with a bar for 236 hops. README.md says that the record shows "a chart of the scores".

**What it did.** The picked finding, which at first is the one on the shape, had its headline in near-white (255, 246, 230) on white, and its sentence in pale gray. It can be read only by picking another, which then fades in its turn. The chart had its labels but no visible bars. They're white on white, and in a dark theme black on black.

### For the owner to decide

These follow the rules as they're written, or break none, but could mislead or annoy a player.

1. **Should a Chute's far-off beads always count as outliers?** On show 229, board 3, the heap is 0 5 2 0 0 0 0 1 11 14 18 14 19 8 8 0 0. The sketch 0 15 15 0 0 0 0 1 8 11 14 11 13 6 6 0 0 turns those seven strays into 30, which is just the mistake that SPEC.md wants shown. It gets a tick and "There were no outliers", and then a tip about "the far-off beads". On show 42, board 3, drawing 30 for six strays gets "The outliers didn't loom large". By a model of the rules, 265 of 1,623 Chutes have beads beyond two empty bins that aren't a hump, and aren't all outliers either.
2. **Should luck be enough for "A habit"?** A player who never watches, and draws the bell every time, can't be swayed by the last ten. Yet in 70 of 100 full records (shows 0 to 1999, twenty at a time), "You leaned with the last ten" is called "A habit". A sketch that's far off leans their way nearly half of the time, and the bar is two fifths. The other way round, in the model, a player who counts each of the last ten three times, and is otherwise exact, is never told so in those records. README.md offers the record as the way to tell a habit from luck.
3. **Should the curtain's floor stay in view on a phone that's held sideways?** At 802 by 293 the whole curtain shows while the beads fall. When it's time to draw, the cabinet drops 73 pixels, which puts the floor 37 pixels below the edge until the player scrolls. At 568 by 270, nearly half of the curtain is hidden. When the verdict comes, the score is about 200 pixels or more above the window, at 802 by 293, 750 by 342 and 658 by 320.
4. **Should a drag up one bin survive a wobble?** At 390 by 664, draw a level line 50 units high over bins 5 to 11. Drag from that line in bin 8, across the bin's middle, and up to 300. The bin gets 50 beads. If the finger strays one pixel into bin 9 on the way and comes back, it gets 16, as though it had hardly been dragged.
5. **Should closing an outline erase it?** Draw the bell and, in the same stroke, go back along the floor to where it began. The sketch is blank. Ten units above the floor, it's a flat slab.
6. **Should the wooden frame take strokes?** A tap on the counts under bin 8 empties that bin, and turns the bell into two humps. A palm that lands on the frame before a pen does stops the pen from drawing at all.

### What was tried

All of this was in the built site in Chromium, apart from the counts over many boards.

- **Pages that Back and Forward really restored,** served from a subfolder: after another show was finished, after "Five new boards", after another tab cleared the record, and in the middle of watching, drawing and lifting. No guess, setting, best total or board of the record was lost.
- **Storage:** a frozen tab, a restart of the browser, and boards of shows beyond 2^53 and at both ends of 64 bits, which came back with the same scores.
- **The sound,** by the tones that reach Web Audio: starting muted, unmuting in mid-fall, the help dialog, and Back. Sound that's suspended in mid-fall stays off until the next "Drop the beads", and then comes back.
- **Input:** the keys after Wipe, a click elsewhere or a dialog took the focus; Enter held down; double clicks on each step's button; a dialog opened in mid-stroke; and a pen.
- **The hops,** left to run for scores of 675 and 925. The counter only rose, and ended on the score.
- **Display:** phones held sideways, zoomed windows, a light color scheme, forced colors, reduced motion, a slow load, and opening the page as a file.

Not tried: other browsers, a real phone or pen, Windows itself, a screen reader, or listening by ear. Zoom was imitated by the window's size.
