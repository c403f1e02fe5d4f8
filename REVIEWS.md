# Reviews

## 2027-01-08, of commit 5014954

One bug was found. Boards and bins are counted from 1.

### Bug: the page jumps in the middle of the first stroke, which loses or bends the sketch

It happens in a narrow window, where the words are under the cabinet, whenever "Lift the curtain" is partly or wholly below the window's edge.

**Input.** Open `/?show=1` in a window of 640 by 700. Press "Drop the beads", wait for the last bead, and don't scroll. The whole curtain is in view. With the mouse, drag in one stroke from the floor of bin 3, straight up to half the curtain's height at bin 8, and straight down to the floor of bin 13. On the screen that's (139, 628), (283, 492) and (427, 628), in 40 small moves.

**The right answer** is the sketch 0 0 0 4 8 12 16 20 16 12 8 4 0 0 0 0 0, which the same stroke gives at 1280 by 912 and at 390 by 664. README.md says that the heap is drawn on the curtain with a mouse or a finger, so the curtain has to hold still under them.

**What it did.** As soon as the line left the floor, the page scrolled by 339 pixels. The rest of the stroke fell below the curtain, and the sketch ended up blank. Scrolling back up and drawing again did the same. Where less of the button is hidden, the jump is smaller, and the player gets a different pile from the one that they drew.

| Window | Drawn with | Jump, in pixels | The sketch, in bins 4 to 12 |
|-|-|-|-|
| 640 by 700 | mouse | 339 | blank |
| 500 by 600 | mouse | 333 | blank |
| 540 by 620 | finger | 338 | blank |
| 683 by 740 | mouse | 24 | 1 6 13 18 24 18 13 6 1 |
| 375 by 553, scrolled to the top first | finger | 29 | 0 3 12 20 30 20 12 3 0 |
| 412 by 604, scrolled to the top first | finger | 26 | 0 5 12 20 26 20 12 5 0 |

### For the owner to decide

These break no rule, or are deliberate, but could mislead or annoy a player.

1. **Should a sketch with both humps in the wrong places get a tick?** On show 85, board 3, the heap is 2 0 8 10 3 4 1 0 0 2 5 20 27 13 4 1 0. The sketch 0 0 0 0 3 11 21 16 6 1 0 0 0 5 18 16 3 is empty at the heap's peak. It scores 257, "The beads fooled you", and yet gets three ticks, the first of them "You caught the broad shape", since its center and its width match.
2. **Should a tip give way when it contradicts the verdict?** On show 503, board 3, a Chute, the sketch 0 0 0 0 10 20 40 20 10 0 0 0 0 0 0 0 0 is told "You missed a second hump" of 17 beads, and then to "give the far-off beads only a sliver". About one Chute in 74 has two humps. On show 2, board 5, a Funnel, all 100 beads in bin 11 are told to draw it "taller and narrower". Both are what the ticket asked for.
3. **Should a line and its mirror image make mirrored piles?** A tie in rounding always goes left, so a level line over bins 5 to 12 makes 13 12 13 12 13 12 13 12. That moves its center 0.04 bins to the left, which can decide a verdict that's on the edge of a rule. README.md's "left and right are judged alike" holds of the beads, and not of the line.
4. **Should a short phone stay on the cabinet when the verdict comes?** At 375 by 553, 360 by 560 and 412 by 604, the page scrolls down by over 300 pixels as the hops end. So the doors open on the ramps out of sight, and the marks for the centers are hidden too, until the player scrolls back or picks a finding.

These gaps, which README.md names, are as it describes them:

- A Roof with one hump gets half of its tip (show 61, board 2). That's README.md's open question.
- A hump that's drawn with all of its beads, but too far off, is called missed. On show 1, board 3, the sketch 0 0 0 0 0 0 10 16 6 0 4 25 25 10 4 0 0 is told "32 beads piled up on the left, where you drew 10".
- A board whose save fails gets the notice, and stays out of the record even after storage works again.
- A reload loses an unlifted sketch. "Five new boards" at the end of a friend's show replaces the tab's own unfinished show, without asking.

### What was tried

- **The rules, as JavaScript,** against a separate model in Python, for 9,000 sketches on 1,500 boards. The beads, the score, the three headlines, whether there's a tip and whether it speaks of a hump all agreed.
- **The built site in Chromium,** with mouse, touch and key events, in about twenty sizes of window: whole shows, double clicks, a stroke that leaves the canvas, a lift in mid-stroke, a stroke of 2,400 moves, keys behind a dialog, and Escape through two dialogs.
- **Saving:** 105 boards from two tabs in turn, which left the right 100 and the right averages; failed saves, with another tab playing and the record being cleared; a reload within 30 ms of a lift, which the browser asks about; and damaged guesses and settings.
- **Links** with negative, padded, garbled and 64-bit numbers.
- **The proofs,** with slips planted in a copy. `stet prove` still passed with wrong headlines, two findings left out, the wrong hump in the sentence on a missed one, width judged before center, any wider sketch called too wide, a save that erases the record, and a second handler that writes to it. The committed code has none of these, but README.md's account of what's proved ruled some of them out.

Not tried: other browsers, a real phone, a screen reader, the sound, or a page that Back restores.
