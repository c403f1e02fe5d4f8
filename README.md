# Draw the Hidden Heap

This is a fairground game about picturing a pile that you never saw. A hundred beads rattle through hidden pegs and ramps, and each flashes past a slot on its way into covered bins. You draw the heap that you think they made, and learn whether rare outliers or the last ten beads loomed too large in your mind.

## Playing a board

Run `stet run --watch` in this folder, and open http://127.0.0.1:8080/?show=1.

1. Press "Drop the beads", and watch the slot until the last one has fallen. Each bin has a note, so you can listen too.
2. Draw the heap on the curtain, with a mouse, a finger or the arrow keys, which take small steps with Shift. Only its shape matters. For this example, press the up arrow once, which puts all 100 beads in bin 9.
3. Press Enter to lift the curtain. Your beads hop from bin to bin until they match the real heap, and the number of hops is your score. The doors then open on the ramps.

The verdict on this example is "180 hops", "The beads fooled you" and "You drew it too far right".

A show is five boards. At the end you see your habits, and can copy a link that gives a friend the very same beads. Five boards can't tell a habit from luck, so "Your record" adds up your latest 100.

The game is written in Stet, whose pages are experimental, and it has only been tried in Chromium.

## What is proved

`stet prove` proves these for every board and every sketch. "The rules" gives each in full, with what its proof leaves out.

- A board has no verdict or score until its curtain lifts.
- A sketch becomes exactly as many beads as fell, and that's the pile which is marked.
- The score is the fewest one-bin moves that turn it into the heap.
- A missed second hump is mentioned only if the heap has one.
- A sketch that scores more than 90 hops gets no tick for its shape, and a perfect one is blamed for nothing.
- The verdict on the shape favors neither left nor right.
- The record has at most 100 boards, has none twice, and agrees with their verdicts.

## What is only tested

The proofs stop at the values that the page is given. What it then shows, paints, plays or writes to the browser's storage is only tested. That includes the hops' animation, the figures and tinted bins, pausing, links, tabs, high contrast and the fit on a phone.

The proofs cover which verdict a sketch gets. Putting that into words, and listing all three findings, are only tested, except where a rule names a headline. So are the ratings, the counts of habits and the best total.

How the beads fall, that each flashes by in order, and which shapes the ramps tend to make are only tested. So is turning a stroke or the keys into heights, and that the keys can draw any pile.

Nothing tests that the sound comes back after a phone suspends it.

## The rules

A rule that begins in **bold** is proved, except where it says otherwise. The others are only tested, or describe a limit of the game.

### Playing and scoring

- **The heap and the ramps stay hidden until the curtain lifts.** All that shows of them is the bead in the slot, and its note. What's proved is that a board has no verdict or score before then, and the compiler lets the page see the rest of a board only through its verdict. That the page doesn't leak the heap some other way, such as by adding up the flashes, is only tested. hidden.tests compares the words, the labels and a shrunken canvas of two boards at five moments. It leaves out the slot while a bead is in it, and could miss a very small mark.
- **A sketch becomes exactly as many beads as fell.** Every sketch that isn't blank makes a pile of 100, and each bin is less than one bead from its share of the line's height. The heap has the 100 beads that fell, each in the bin where it landed.
- **The pile that's marked, saved and totaled is the one that the sketch made.** It becomes the show's guess at that board as the curtain starts to rise, and nothing changes it afterward. Saving one show's guesses leaves every other show's alone.
- **The score is the fewest one-bin moves.** The hops that are counted turn the guess into the heap without ever taking from an empty bin, and no shorter list of hops does. A show's total is the sum of its scores.
- **A show's number always gives the same boards.**
- **A perfect guess is blamed for nothing.**
- A board can be brought on only if it has been played, or is the next. That's checked at run time.

From here on, "the sketch" means its 100 beads, and not the line that was drawn.

### The shape

A pile has *two humps* if two pairs of neighboring bins hold at least ten beads each, and a pair between them, the *valley*, holds at most half as many as either. This goes by the beads, and not by the ramps. A *reading* picks one of the deepest valleys, and one of the fullest pairs on each side of it. Where there are ties, every reading counts. A *dip* is a bin of the sketch that's at least two beads below some bin on each side, where at least ten beads fell on each side of it. A pile's *width* is how far its average bead is from its center, rounded down to a hundredth of a bin.

A reading of the heap says the first of these that fits, if any does:

- A hump is missed, if the sketch has under a third of the beads on one side of the valley.
- Both are caught, if the sketch has at least three more beads in each of the two pairs than in the valley.
- They're blurred, if the sketch has neither two humps nor a dip, and has at least six more beads in the valley than fell there.

A sketch that isn't exact then gets the first of these verdicts that applies:

1. It caught both humps, if any reading says so. But a fault from steps 5 to 7 is given instead, and isn't a missed hump among the habits.
2. It missed a hump, if every reading says so.
3. It blurred the humps, if any reading says so.
4. It dug too deep a valley, if the heap hasn't two humps and, in any of the sketch's own readings, at least six more beads fell in the valley than it has there.
5. It's too far left or right, if its center is 0.6 bins or more off.
6. It's too wide or too narrow, if either pile is over a quarter wider than the other.
7. It's a different shape, if it scores more than 90 hops. This marks the two centers.
8. Otherwise it caught the broad shape, and gets a tick.

The side, the counts and the tinted bins come from the leftmost reading that gives the verdict. The sketch's humps aren't matched to the heap's, so a hump that's drawn far enough off is called missed, even if it has all of its beads.

- **The verdicts come in that order.** It's proved that every reading is found, and which reading's verdict wins. That the center comes before the width, that the leftmost reading gives the evidence, and that a reading takes three beads to catch or six to blur are only tested, against a slow model.
- **A missed second hump is mentioned only if the heap has one.** That goes for a board's headlines and its tip, and for the habits of a show and of the record.
- **A hump that's left out gets the headline "You missed a second hump".** It's left out if the sketch has under a third of the beads on one side of each of the heap's valleys.
- **A missed hump is on the side and in the bins that the verdict names,** and the sketch has under a third of the beads that fell there. The sentence under the headline gives the side and the counts of a real hump. That it's the missed one is only tested.
- **Bins that are called a valley lie between two humps:** the sketch's if it dug too deep, and otherwise the heap's.
- **A sketch blurs two humps only if it has no dip.** It catches both only if it has a dip, and at least a third of the beads on each side of the valley.
- **No sketch gets a tick if step 5, 6 or 7 applies.** It's called too far to one side only if step 5 applies that way, and a different shape only if step 7 applies and the other two don't. One that's called too wide or too narrow is wider or narrower than the heap. That it takes over a quarter, so that a close sketch gets its tick, is only tested.
- **Left and right are judged alike.** Mirroring both the heap and the sketch gives the same kind of verdict, with too far left and too far right swapped. The bins and counts that it names may differ. A mirrored line may not make quite the mirrored beads, since a tie in rounding goes to the left.

### Outliers and the last ten

- **Each side of a heap can have three kinds of outlier.** If either side has cut-off or far-off beads, only those count.
  - A *thin edge* is the outermost beads, up to eight, in bins that hold at most four.
  - *Cut-off* beads are the part of a thin edge that lies beyond an empty bin.
  - *Far-off* beads are 1 to 15 that lie beyond two neighboring empty bins, however tall their own bins, in a heap without two humps.
- **The outskirts are the outliers' bins.** They run from the wall through the last bin of a thin edge, or through the innermost empty bin or pair that sets the other kinds apart.
- **The headline on outliers** says that they loomed too large just when the sketch has at least five more beads in the outskirts than fell, and at least half as many again. They slipped your mind if at least three fell, and the sketch has under a third as many.
- **The last ten** get the headline that they may have loomed too large just when their center is 0.4 bins or more to one side of the heap's, and the sketch's is 0.25 or more to the same side.

One sketch can't show why it was drawn that way, so both verdicts are only signs.

### Tips

- **A board has one tip if it scores more than 90 hops, and otherwise none.** The tip speaks of a hump just when the board is a Roof whose heap has two.
- It begins "Tip:", and follows the three findings, once the hops have ended or been skipped, and whenever the board is brought back. The end of a show and the record have no tips.
- It's plain text, which can't be picked and marks nothing on the heap. It changes no score, finding or habit, and nothing that's saved.

| Board | Tip |
|-|-|
| The Slide | Find the spot where most beads pass, and let the heap fall away evenly from there. |
| The Staircase | One side is steep and the other trails off. Notice which way the stragglers go. |
| The Funnel | When the same few notes keep ringing, draw the heap taller and narrower than feels right. |
| The Roof, if its heap has two humps | This heap's second hump is easy to miss. Notice how often the beads switch sides. |
| The Roof, if it hasn't | Notice how often the beads switch sides. |
| The Chute | Place the main stream first, and give the far-off beads only a sliver. |

### The record

- **Only lifting a curtain enters a board,** with the guess that was marked. The proof covers the code that enters one. That a board does enter as its curtain starts to rise, even if its show is linked or is never finished, and that nothing else adds to what's stored, are only tested. Boards that were played before there was a record aren't in it.
- **It has at most 100 boards, and none twice,** whatever was saved. A board is known by its show's number and its place there, and playing one that the record has changes nothing in it. A new one goes last, and the others stay as they were, except that a full record loses its oldest, which is new again if it's replayed.
- **It agrees with the verdicts.** It saves guesses, and marks them again when it's opened, which gives each board the same heap, score and mistakes. The scores are in the order of the boards, and their average is rounded up.
- **"Clear the record" needs the player's yes.** The proof covers the code that clears. That it empties the record for every tab, that the settings, the best total and every show's guesses stay, and that nothing else erases it are only tested.
- The browser keeps one record, which all tabs share. Two tabs never lose each other's boards, and nor does a page that Back restores.
- A damaged entry is skipped, and a record that can't be read counts as empty.
- A board whose save fails gets the usual notice, and is left out of the record, since saving it later could replace another tab's guess. The browser then asks before that tab is closed or reloaded, until it has saved another board.
- It opens from beside the help button and from the end of a show, but not between the lift and the verdict.
- It shows the number of boards, their average and its rating, a chart of the scores, and each kind of board, with the highest average first and ties in alphabetical order. From 20 boards on, it compares the latest ten with the ten before. Every average is rounded up to a whole hop.
- It counts the three habits as a show does. With under 15 chances it's "Too soon to tell". Otherwise it's "A habit" if it happened on at least two fifths of them, and "Not a habit" if it didn't. One with no chances isn't mentioned.
- Sketches that are far off can earn "A habit" by luck. One sketch, drawn every time, did so in 70 of 100 full records.

### Saving and links

- A reload keeps the tab's guesses, and starts an unfinished board over. The pace, the sound switch and the best total are kept in the browser. If a save fails, a notice says so and the game goes on.
- A page that Back restores catches up with later guesses, and so doesn't save over them. The page tests imitate that, and only tabs.py uses a page that's really restored.
- A tab keeps the guesses at every show that it has played. A link opens the show that it names, and the address without one opens the show that the tab was dealt. A friend's total is shown only with the show that their link names.
- Unfinished work doesn't last, since a show takes only minutes. A reload loses a sketch whose curtain hasn't lifted, Wipe can't be undone, and closing the tab loses its shows. "Five new boards" replaces the tab's own show, even from the end of a friend's.
- A replayed board counts toward its show, and a replayed or linked show counts toward the best total, which only its player sees.
- Nothing stops someone from replaying a show, working out its heaps from its number, or editing the total in a link. An entry that's edited into a whole guess at another board is believed too.

### What's seen and heard

- The beads wait while the tab is hidden, or the help or the record is open.
- The whole slot stays in view while the beads fall, in any window of at least 320 by 220, even if it's zoomed or turned meanwhile, unless the player scrolls away. If the page had to scroll for that, it goes back when it's time to draw, unless the player has scrolled it since.
- Drawing never moves the curtain, whether it's done with a pointer or the keys, so the same stroke gives the same sketch in any window. After any stroke that leaves a sketch, Enter lifts the curtain. This and the slot's rule are each tested in some sizes of window.
- With forced colors, as in a light or a dark contrast theme, every word and bar is legible, and the picked finding, pace and board have the theme's highlight. The cabinet and the miniature heaps keep their own colors. contrast.py measures screenshots, apart from the canvas, under Chromium's imitation of such a theme and not Windows itself.
- Each row of counts under the bins has a label, which covers no count. The marks for the real center and width have dark rims, and stand out against any stack of beads.
- A tip leaves "Next board" in view in a short window. At the end of a show, the buttons fill each of their rows.
- Each bead rings its own bin's note, in the order that they fell. Nothing is played while the sound is off, though a note or the curtain's flourish finishes if it has begun.

## The code

    stet test           # runs the tests, which need Node 22.15 or later and Chromium
    stet test --scripts # also plays the built site, which needs Python 3.10 or later
    stet prove          # proves the claims
    stet release        # writes the site to site/dist

site/src/rules has the rules, with no vars or views. Every move goes through play.stet, which holds a show and its round together. hops.stet works out the score. feedback.stet gathers the verdicts of shape.stet, outliers.stet and recency.stet, and findings.stet puts them into words. humps.stet and outskirts.stet find those parts of a heap. shape_spec.stet says what the shape's verdicts mean, and mirror.stet is all proof, so neither runs. record.stet says what the record keeps, and report.stet works out its figures. What would give a heap away is `internal` to the rules, or is limited in package.stet, which also makes the `Speaker` port the only way to Web Audio.

In site/src, game.stet has the state, memory.stet has what's saved, viewport.stet does the scrolling, and paint/ draws the canvas. The other files have the views, the keys and the sound, and ledger.stet is the record's view.

The tests share rules/samples.tests for piles, boards and saved guesses, and player.tests for what a player does. Their helpers count boards from 1, and take bins from 0. The scripts in site/test check what a page test can't, and share chromium.py.

The page uses Stet's look, icons, dialog, toasts, tooltips and shortcuts. The findings and the boards aren't `tabs`, since all three findings are read together, and a board can only be picked between rounds. The kinds of board are a plain table, since `data_table` added 27 KB to the download for five rows with nothing to sort or filter. The habits are three sentences, so they aren't one either. Stet has no part for a chart, so that's a list of bars.
