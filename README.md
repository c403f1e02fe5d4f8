# Draw the Hidden Heap

A fairground game about picturing a pile that you never saw. A hundred beads rattle through hidden pegs and ramps, and each flashes past a slot on its way into covered bins.

1. **Drop the beads,** and watch the slot. Each bin has a note, so you can listen too.
2. **Draw the heap** on the curtain, with a mouse, a finger or the arrow keys, which take small steps with Shift. Only its shape matters.
3. **Lift the curtain.** Your beads hop from bin to bin until they match the real heap, and the number of hops is your score. The doors then open on the ramps, and you learn whether outliers or the last ten beads loomed too large.

A show is five boards. At the end you see your habits, and can copy a link that gives a friend the very same beads. Five boards can't tell a habit from luck, so "Your record" adds up your latest 100.

    stet run --watch    # serves it at http://127.0.0.1:8080
    stet test           # runs the tests, which need Node 22.15 or later and Chromium
    stet test --scripts # also plays the built site, which needs Python 3.10 or later
    stet prove          # proves the claims
    stet release        # writes the site to site/dist

It's written in Stet, whose pages are experimental. It has only been tried in Chromium.

## How the shape is judged

A *reading* of a pile picks one of its deepest valleys, and one of the fullest pairs of bins on each side of it. Where there are ties, every reading counts. A reading of the heap says the first of these that fits, if any does:

- A hump is missed, if the sketch has under a third of the beads on one side of the valley.
- Both are caught, if the sketch has at least three more beads in each of the two pairs than in the valley.
- They're blurred, if the sketch is one mound, with at least six more beads in the valley than fell there.

Then the first of these that applies decides:

1. Both humps are caught if any reading says so. But if step 4 finds a fault, it's told that instead, which isn't a missed hump among the habits.
2. A hump is missed if every reading says so.
3. The humps are blurred if any reading says so.
4. Otherwise the sketch is judged by its center, and then by its width. If both are about right but it scores more than 90 hops, it's told "You drew a different shape", which marks the two centers.

Over a heap with one hump, the sketch dug too deep a valley if, in any of its own readings, at least six more beads fell in the valley than it has there. The side, the counts and the tinted bins come from the leftmost reading that gives the verdict.

The sketch's humps aren't matched to the heap's. So a hump that's drawn so far off that every reading misses it is called missed, even if it has all of its beads.

## Tips

A board that scores more than 90 hops gets one tip, after its three findings. It begins "Tip:", and goes by the kind of board.

| Board | Tip |
|-|-|
| The Slide | Find the spot where most beads pass, and let the heap fall away evenly from there. |
| The Staircase | One side is steep and the other trails off. Notice which way the stragglers go. |
| The Funnel | When the same few notes keep ringing, draw the heap taller and narrower than feels right. |
| The Roof, if its heap has two humps | This heap's second hump is easy to miss. Notice how often the beads switch sides. |
| The Roof, if it hasn't | Notice how often the beads switch sides. |
| The Chute | Place the main stream first, and give the far-off beads only a sliver. |

- It appears with the findings, once the hops have ended or been skipped, and whenever the board is brought back. The end of a show and the record have no tips.
- It's plain text, which can't be picked and marks nothing on the heap.
- It changes no score, finding or habit, and nothing that's saved.

## Your record

The browser keeps one record, which all tabs share.

- A board enters it with its guess as its curtain starts to rise, and at no other time, even if its show is linked or is never finished.
- A board is known by its show's number and its place there. Playing one that's in the record changes nothing in it, though the replay counts toward its show and the best total.
- **It holds the latest 100 boards.** A new one pushes out the oldest, which is new again if it's replayed.
- Two tabs never lose each other's boards, and nor does a page that Back restores.
- A damaged entry is skipped, and a record that can't be read counts as empty.
- A board whose save fails gets the usual notice, and is left out of the record, since saving it later could replace another tab's guess. The browser then asks before that tab is closed or reloaded, until it has saved another board.
- Boards that were played before there was a record aren't in it.
- It opens from beside the help button and from the end of a show, but not between the lift and the verdict.
- It shows the number of boards, their average and its rating, a chart of the scores, and each kind of board, with the highest average first and ties in alphabetical order. From 20 boards on, it compares the latest ten with the ten before. Every average is rounded up to a whole hop.
- It counts the three habits as a show does. With under 15 chances it's "Too soon to tell". Otherwise it's "A habit" if it happened on at least two fifths of them, and "Not a habit" if it didn't. One with no chances isn't mentioned.
- Sketches that are far off can earn "A habit" by luck. One sketch, drawn every time, did so in 70 of 100 full records.
- "Clear the record" asks first, and empties it for every tab. The settings, the best total and every show's guesses stay.

## The rules, and what's proved

Each rule here is proved, except where it says otherwise. They all share two gaps:

- The proofs stop at the values that the page is given. What it then shows, paints or writes to the browser's storage is only tested.
- They cover which verdict a sketch gets. Putting that into words, and listing all three findings, are only tested, except where a rule names a headline.

### Playing and scoring

- **The heap and the ramps stay hidden until the curtain lifts.** All that shows of them is the bead in the slot, and its note. It's proved that a board has no verdict or score before then, and the compiler lets the page see the rest of a board only through its verdict. That the page doesn't leak the heap some other way, such as by adding up the flashes, is only tested.
- **A sketch becomes exactly as many beads as fell.** Every sketch that isn't blank makes a pile of 100, and each bin is less than one bead from its share of the line's height. The heap has the 100 beads that fell, each in the bin where it landed.
- **The pile that's marked, saved and totaled is the one that the sketch made.** It becomes the show's guess at that board when the curtain lifts, and nothing changes it afterward. Saving one show's guesses leaves every other show's alone.
- **The score is the fewest one-bin moves.** The hops that are counted turn the guess into the heap without ever taking from an empty bin, and no shorter list of hops does. A show's total is the sum of its scores.
- **A show's number always gives the same boards.**

### Feedback

From here on, "the sketch" means its 100 beads, and not the line that was drawn.

- **A missed second hump is mentioned only if the heap has one.** That goes for a board's headlines and its tip, and for the habits of a show and of the record. A heap has two humps if two pairs of neighboring bins hold at least ten beads each, and a pair between them, the valley, holds at most half as many as either. This goes by the beads that fell, and not by the ramps.
- **A hump that's left out gets the headline "You missed a second hump".** It's left out if the sketch has under a third of the beads on one side of each of the heap's valleys.
- **A missed hump is on the side and in the bins that the verdict names,** and the sketch has under a third of the beads that fell there. The sentence under the headline gives the side and the counts of a real hump. That it's the missed one is only tested.
- **Bins that are called a valley lie between two humps:** the sketch's if it dug too deep, and otherwise the heap's.
- **A sketch blurs two humps only if it has no dip within the heap.** A dip is a bin that's at least two beads below some bin on each side, and it's within the heap if at least ten beads fell on each side of it. A sketch catches both humps only if it has such a dip, and at least a third of the beads on each side of the valley.
- **No sketch gets a tick for its shape if it scores more than 90 hops, or its center is 0.6 bins or more off, or either pile is over a quarter wider than the other.** A pile's width is how far its average bead is from its center, rounded down to a hundredth of a bin.
- **A sketch is judged a different shape only if its center and its width are about right, and it scores more than 90 hops.**
- **A sketch that's judged too far to one side is at least 0.6 bins that way,** and one that's judged too wide or too narrow is wider or narrower than the heap. That it takes over a quarter, so that a close sketch gets its tick, is only tested.
- **The shape is judged in the order given under "How the shape is judged".** It's proved that every reading is found, and which reading's verdict wins. That the center comes before the width, that the leftmost reading gives the evidence, and the thresholds that this list doesn't give are only tested.
- **Left and right are judged alike.** Mirroring both the heap and the sketch gives the same kind of verdict on the shape, with too far left and too far right swapped. The bins and counts that it names may differ. A mirrored line may not make quite the mirrored beads, since a tie in rounding goes to the left.
- **Outliers** are of three kinds, on each side of the heap. A *thin edge* is the outermost beads, up to eight, in bins that hold at most four. *Cut-off* beads are the part of a thin edge that lies beyond an empty bin. *Far-off* beads are 1 to 15 that lie beyond two neighboring empty bins, however tall their own bins, in a heap without two humps. If either side has cut-off or far-off beads, only those count. The *outskirts* are the outliers' bins, from the wall through the last bin of a thin edge, or through the innermost empty bin or pair that sets the others apart.
- **The headline on outliers** says that they loomed too large just when the sketch has at least five more beads there than fell, and at least half as many again. They slipped your mind if at least three fell, and the sketch has under a third as many.
- **The last ten** get the headline that they may have loomed too large just when their center is 0.4 bins or more to one side of the heap's, and the sketch's is 0.25 or more to the same side. One sketch can't show why it was drawn that way, so this and the verdict on outliers are only signs.
- **A perfect guess is blamed for nothing.**
- **A board has one tip if it scores more than 90 hops, and otherwise none.** The tip speaks of a hump just when the board is a Roof whose heap has two.

### The record

- **It has at most 100 boards, and none twice,** whatever was saved. Entering a board that it has changes nothing. A new one goes last, with the guess that was marked, and the others stay as they were, except that a full record loses its oldest.
- **Only lifting a curtain enters a board, and clearing needs the player's yes.** That's proved of the code that enters a board and the code that clears. That nothing else adds to what's stored or erases it, and that every tab reads the same record back, are only tested.
- **The record agrees with the verdicts.** It saves guesses, and marks them again when it's opened. That gives each board the same heap, score and mistakes as its verdict did. The scores are in the order of the boards, and their average is rounded up. Grouping them by kind, picking the latest ten, counting the mistakes and calling one a habit are only tested.

## What's only tested

- That two different boards look alike until the curtain lifts. site/src/hidden.tests makes the same moves on both, and at five moments compares the page's words and labels, the canvas's description, and every pixel of a shrunken canvas. It leaves out the slot while a bead is in it, and could miss a very small mark.
- How beads fall, that each one flashes by in order, and which shapes the ramps tend to make.
- Turning a pointer's stroke or the keys into heights, and that the keys can draw any pile.
- That the curtain holds still while it's drawn on, and that Enter then lifts it. site/src/stage.tests tries nine sizes of window.
- That the slot stays in view. site/src/viewport.tests tries over 20 sizes of window.
- That the animation plays the counted hops, and that the canvas and the page show the right beads and figures, and tint the bins of a missed hump or of too deep a valley.
- The exact verdict on the shape, with its side and its bins, against a slow model.
- The rest of the wording, the ratings, how often each habit is counted, and the best total.
- That a reload would bring back the show that's being played. Every page test checks this after each event.
- That a page which Back restores catches up with later guesses, and so doesn't save over them. The tests imitate that, since their Back always reloads.
- That each bead rings its own bin's note, in the order that they fell, and that nothing is played while the sound is off. site/src/sound.tests listens at the `Speaker` port, which package.stet makes the only way to Web Audio. site/test/listen.py names the notes in a recording of the built site.
- That tabs share the record and lose none of it, and what happens when it's damaged, cleared or can't be saved. site/test/tabs.py lifts curtains at the same moment in real tabs, and plays on from a page that Back has really restored.
- That the record is shut while the beads hop, and shows nothing of a board before its lift.
- The labels of the counts, and the dark rims that set the marks off from the beads.
- High contrast. site/test/contrast.py measures the words, the bars and what's picked in screenshots of each screen, apart from the canvas. It uses Chromium's imitation of a contrast theme, and not Windows itself.
- That a tip leaves "Next board" in view in a short window, and that the buttons at the end of a show fill their rows.
- Pausing, storage, links and the fit on a phone.

Nothing tests that the sound comes back after a phone suspends it. It's checked at run time that the board which is brought on has been played, or is the next.

## Other rules

- The beads wait while the tab is hidden, or the help or the record is open.
- The whole slot stays in view while the beads fall, in any window of at least 320 by 220, even if it's zoomed or turned meanwhile, unless the player scrolls away. If the page had to scroll for that, it goes back when it's time to draw, unless the player has scrolled it since.
- Drawing never moves the curtain, whether it's done with a pointer or the keys, so the same stroke gives the same sketch in any window. After any stroke that leaves a sketch, Enter lifts the curtain.
- With forced colors, as in a light or a dark contrast theme, every word and bar is legible, and the picked finding, pace and board have the theme's highlight. The cabinet and the miniature heaps keep their own colors.
- Each row of counts under the bins has a label, which covers no count. The marks for the real center and width stand out against any stack of beads.
- At the end of a show, the buttons fill each of their rows.
- Turning the sound off lets a bead's note, or the curtain's flourish, finish if it has begun.
- A guess is final once the curtain starts to rise. A reload keeps the tab's guesses, and starts an unfinished board over. The pace, the sound switch and the best total are kept in the browser. If a save fails, a notice says so and the game goes on.
- A tab keeps the guesses at every show that it has played. A link opens the show that it names, and the address without one opens the show that the tab was dealt.
- Unfinished work doesn't last, since a show takes only minutes. A reload loses a sketch whose curtain hasn't lifted, Wipe can't be undone, and closing the tab loses its shows. "Five new boards" replaces the tab's own show, even from the end of a friend's.
- A replayed or linked show counts toward the best total, which only its player sees.
- A friend's total is shown only with the show that their link names.
- Nothing stops someone from replaying a show, working out its heaps from its number, or editing the total in a link. An entry that's edited into a whole guess at another board is believed too.

## The code

site/src/rules has the rules, with no vars or views, and site/src/paint draws the canvas. rules/mirror.stet is all proof, so nothing imports it. rules/record.stet says what the record keeps, rules/report.stet works out its figures, and ledger.stet shows them. game.stet has the state, memory.stet has what's saved, and the files beside them have the views, the keys, the scrolling and the sound. Every move goes through rules/play.stet, which holds a show and its round together. What would give a heap away is `internal` to the rules, or is limited in package.stet.

It uses Stet's look, icons, dialog, toasts, tooltips and shortcuts. The findings and the boards aren't `tabs`, since all three findings are read together, and a board can only be picked between rounds. The record's kinds of board are a plain table, since `data_table` added 27 KB to the download for five rows with nothing to sort or filter. The habits aren't one either, since they're three sentences. Stet has no part for a chart, so that's a list of bars.
