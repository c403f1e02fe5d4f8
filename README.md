# Draw the Hidden Heap

A fairground game about picturing a pile that you never saw. A hundred beads rattle through hidden pegs and ramps, and each flashes past a slot on its way into covered bins.

1. **Drop the beads,** and watch the slot. Each bin has a note, so you can listen too.
2. **Draw the heap** on the curtain, with a mouse, a finger or the arrow keys. Only its shape matters.
3. **Lift the curtain.** Your beads hop from bin to bin until they match the real heap, and the number of hops is your score. The doors then open on the ramps, and you learn whether outliers or the last ten beads loomed too large.

A show is five boards. At the end you see your habits, and can copy a link that gives a friend the very same beads.

    stet run --watch    # serves it at http://127.0.0.1:8080
    stet test           # runs the tests, which need Node 22.15 or later and Chromium
    stet prove          # proves the claims
    stet release        # writes the site to site/dist

It's written in Stet, whose pages are experimental. It has only been tried in Chromium.

## The rules, and what's proved

- **A sketch becomes exactly as many beads as fell.** Every sketch that isn't blank makes a pile of 100, and each bin is less than one bead from its share of the line's height. The heap that it's marked against has the 100 beads that fell, each in the bin where it landed.
- **The score is the fewest one-bin moves.** The hops that are counted turn the guess into the heap without ever taking from an empty bin, and no shorter list of hops does.
- **A missed second hump is mentioned only if the heap has one.** That's proved of a board's verdict on the shape, and of the headline that words it. A heap has two humps if two pairs of neighboring bins hold at least ten beads each, and a pair between them holds at most half as many as either. This goes by the beads that fell, and not by the ramps.
- A perfect guess is blamed for nothing.

## What's only tested

- How beads fall, that each one flashes by in order, and which shapes the ramps tend to make.
- Turning a pointer's stroke or the keys into heights.
- That the animation plays the counted hops, and that the canvas and the page show the right beads and figures.
- That a hump which was missed does get mentioned, the rest of the feedback and its wording, and a show's total and habits.
- Pausing, saving, links and the fit on a phone.

The notes' pitches are tested, but nothing listens to the sound itself.

## Other rules

- **Outliers** are the outermost beads on each side, up to eight of them, in bins that hold at most four. If an empty bin cuts any off from the heap, only those count. They loomed too large if the sketch has five more beads there, and half as many again.
- **The last ten** may have loomed too large if their center is 0.4 bins or more to one side of the heap's, and the sketch's is 0.25 or more to the same side. One sketch can't show why it was drawn that way, so these two findings are only signs.
- The beads wait while the tab is hidden or the help is open.
- A guess is final once the curtain starts to rise. A reload keeps the tab's guesses, and starts an unfinished board over. The pace, the sound switch and the best total are kept in the browser.
- Nothing stops someone from replaying a show or editing the total in a link.

## The code

site/src/rules has the rules, with no vars or views, and site/src/paint draws the canvas. game.stet has the state, memory.stet has what's saved, and the files beside them have the views, the keys and the sound.

It uses Stet's look, icons, dialog, toasts, tooltips and shortcuts. The findings and the boards aren't `tabs`, since all three findings are read together, and a board can only be picked between rounds. The habits aren't a `data_table`, since they're three sentences with nothing to sort or filter.
