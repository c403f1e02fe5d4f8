// Where a heap's outliers lie. Their bins, from the wall in, are its outskirts. Each side can have
// three kinds, which README.md calls by the same names:
//
// - A thin edge is the outermost beads, up to eight of them, in bins that hold at most four.
// - Cut-off beads are the part of a thin edge that lies beyond an empty bin.
// - Far-off beads are up to 15 that lie beyond two empty bins, unless the heap has two humps.
//
// The last two kinds lie apart from the heap. The code comes first, then its spec, then the lemmas.
import ./humps { has_two_humps, is_double_humped }
import ./pile { Bin, Pile, Stretch, bin_count }

// Beads that lie apart are the ones that stick in the mind, so the thin edges count only if there
// are none of those.
pub fn outskirts_of(heap: Pile) -> List<Stretch> {
  // However outliers are defined, nobody is shown an empty stretch or a crowd and told it's them.
  claim result.size <= 2 and result.all(stretch => 1 <= heap.beads_in(stretch) <= 15)
  claim if has_two_humps(heap) { result.all(stretch => heap.beads_in(stretch) <= 8) }

  claim every bin in 0..bin_count {
    times_covered(result, bin) == if is_outlying(heap, bin) { 1 } else { 0 }
  }

  proof sums_from_the_right(heap.counts, bin_count)
  apart = stretches_apart(heap)
  if apart.is_empty() { at_both_walls(heap, thin_edge_width) } else { apart }
}

pub fn beads_in_outskirts(pile: Pile, heap: Pile) -> Int {
  claim result == outlying_beads(pile, heap)

  outskirts = outskirts_of(heap)
  proof adds_up_by_bin(pile.counts, heap, outskirts, bin_count)
  outskirts.sum(stretch => pile.beads_in(stretch))
}

fn stretches_apart(heap: Pile) -> List<Stretch> {
  claim result.size <= 2 and result.all(stretch => 1 <= heap.beads_in(stretch) <= 15)
  claim if has_two_humps(heap) { result.all(stretch => heap.beads_in(stretch) <= 8) }
  claim result.is_empty() == not has_beads_apart(heap)
  claim every bin in 0..bin_count {
    times_covered(result, bin) == if lies_apart(heap, bin) { 1 } else { 0 }
  }

  proof sums_from_the_right(heap.counts, bin_count)

  // What would be far-off beads may be the second hump.
  if is_double_humped(heap) { return at_both_walls(heap, cut_off_width) }
  proof sides_never_meet(heap)
  at_both_walls(heap, cut_off_or_far_off_width)
}

// A side where nothing fell is left out, since what's drawn there can't be put down to an outlier.
fn at_both_walls(heap: Pile, width_of: fn([Int]) -> Int) -> List<Stretch> {
  left = Stretch { start: 0, end: width_of(heap.counts) }
  right = Stretch { start: bin_count - width_of(heap.counts.reversed()), end: bin_count }
  [left, right].filter(stretch => heap.beads_in(stretch) > 0)
}

// A width is how many bins a kind of outlier takes up, from the left wall.
fn thin_edge_width(counts: [Int]) -> Int {
  claim 0 <= result <= counts.size and (every bin in 0..result { counts[bin] <= 4 })
  claim counts[..result].sum() <= 8
  claim result == counts.size or counts[result] > 4 or counts[..result + 1].sum() > 8
  claim if counts.all(count => count >= 0) {
    every bin in 0..counts.size {
      is_on_thin_edge(counts, bin) == (bin < result and counts[..result].sum() > 0)
    }
  }

  var beads = 0
  for width, count in counts {
    beads += count
    if count > 4 or beads > 8 { return width }
  }

  counts.size
}

// Through the innermost empty bin of the thin edge.
fn cut_off_width(counts: [Int]) -> Int {
  claim 0 <= result <= counts.size and (every bin in 0..result { counts[bin] <= 4 })
  claim if counts.all(count => count >= 0) { counts[..result].sum() <= 8 }
  claim if counts.all(count => count >= 0) {
    every bin in 0..counts.size {
      is_cut_off(counts, bin) == (bin < result and counts[..result].sum() > 0)
    }
  }

  gap = counts[..thin_edge_width(counts)].find_last_where(count => count == 0) else return 0
  gap + 1
}

// Through the innermost two empty bins that have at most 15 beads between them and the wall.
fn far_off_width(counts: [Int]) -> Int {
  claim 0 <= result <= counts.size and counts[..result].sum() <= 15
  claim if counts.all(count => count >= 0) {
    every bin in 0..counts.size {
      is_far_off(counts, bin) == (bin < result and counts[..result].sum() > 0)
    }
  }

  for gap in reverse 1..counts.size {
    if counts[gap - 1] == 0 and counts[gap] == 0 and counts[..gap + 1].sum() <= 15 {
      return gap + 1
    }
  }

  0
}

fn cut_off_or_far_off_width(counts: [Int]) -> Int {
  claim 0 <= result <= counts.size
  claim if counts.all(count => count >= 0) { counts[..result].sum() <= 15 }
  claim if counts.all(count => count >= 0) {
    every bin in 0..counts.size {
      (is_cut_off(counts, bin) or is_far_off(counts, bin))
        == (bin < result and counts[..result].sum() > 0)
    }
  }

  max(cut_off_width(counts), far_off_width(counts))
}

// The spec. A bin is outlying if README.md's rule puts it in the outskirts.
spec fn is_outlying(heap: Pile, bin: Int) -> Bool {
  if has_beads_apart(heap) { return lies_apart(heap, bin) }
  is_on_thin_edge(heap.counts, bin) or is_on_thin_edge(heap.counts.reversed(), bin_count - 1 - bin)
}

// The outskirts always start at a wall.
spec fn has_beads_apart(heap: Pile) -> Bool {
  lies_apart(heap, 0) or lies_apart(heap, bin_count - 1)
}

spec fn lies_apart(heap: Pile, bin: Int) -> Bool {
  (counts, mirror, opposite) = (heap.counts, heap.counts.reversed(), bin_count - 1 - bin)
  is_cut_off(counts, bin)
    or is_cut_off(mirror, opposite)
    or (not has_two_humps(heap) and (is_far_off(counts, bin) or is_far_off(mirror, opposite)))
}

// Each of these three looks in from the left wall.
spec fn is_on_thin_edge(counts: [Int], bin: Int) -> Bool {
  any inner in 0..counts.size { bin <= inner and is_thin(counts[..inner + 1]) }
}

spec fn is_cut_off(counts: [Int], bin: Int) -> Bool {
  opaque

  any gap in 0..counts.size {
    bin <= gap and counts[gap] == 0 and is_thin(counts[..gap + 1])
  }
}

spec fn is_far_off(counts: [Int], bin: Int) -> Bool {
  opaque

  any gap in 1..counts.size {
    bin <= gap and counts[gap - 1] == 0 and counts[gap] == 0 and 1 <= counts[..gap + 1].sum() <= 15
  }
}

spec fn is_thin(counts: [Int]) -> Bool {
  1 <= counts.sum() <= 8 and counts.all(count => count <= 4)
}

// How many of a pile's beads are in the heap's outskirts.
pub spec fn outlying_beads(pile: Pile, heap: Pile) -> Int {
  outlying_before(pile.counts, heap, bin_count)
}

spec fn outlying_before(counts: [Int], heap: Pile, end: Int) -> Int {
  range_list(0, end).sum(bin => if is_outlying(heap, bin) { counts.get(bin) else 0 } else { 0 })
}

spec fn times_covered(stretches: [Stretch], bin: Int) -> Int {
  stretches.count(stretch => stretch.start <= bin < stretch.end)
}

// None of a few far-off beads is left out of the outskirts, unless the heap has two humps.
// `gap` is the first of two empty bins.
pub proof fn counts_far_off_beads(heap: Pile, gap: Int, bin: Bin) {
  require not has_two_humps(heap)
  require 0 <= gap < bin_count - 1 and heap.counts[gap] == 0 and heap.counts[gap + 1] == 0
  require (bin <= gap + 1 and 1 <= heap.counts[..gap].sum() <= 15)
    or (bin >= gap and 1 <= heap.counts[gap + 2..].sum() <= 15)
  claim is_outlying(heap, bin)

  sums_from_the_right(heap.counts, bin_count)
  prove heap.counts.reversed()[..bin_count - gap].sum() == heap.counts[gap + 2..].sum()
}

// Most of the beads lie between the two sides.
proof fn sides_never_meet(heap: Pile) {
  claim cut_off_or_far_off_width(heap.counts) + cut_off_or_far_off_width(heap.counts.reversed())
    <= bin_count

  spec left = cut_off_or_far_off_width(heap.counts)
  spec right = cut_off_or_far_off_width(heap.counts.reversed())
  sums_from_the_right(heap.counts, bin_count)
  prove heap.counts[..left].sum() <= 15
  prove heap.counts.reversed()[..right].sum() <= 15

  // The bins short of the right side hold too many beads to lie within the left one.
  prove heap.counts[..bin_count - right].sum() >= 85
}

proof fn sums_from_the_right(counts: [Int], widest: Int) {
  require 0 <= widest <= counts.size
  claim every width in 0..=widest {
    counts.reversed()[..width].sum() == counts[counts.size - width..].sum()
  }

  if widest > 0 { sums_from_the_right(counts, widest - 1) }
}

spec fn beads_before(counts: [Int], stretch: Stretch, end: Int) -> Int {
  if not (0 <= end <= counts.size) { return 0 }
  counts[min(stretch.start, end)..min(stretch.end, end)].sum()
}

// Stretches that cover each outlying bin once hold the beads of just those bins.
proof fn adds_up_by_bin(counts: [Int], heap: Pile, stretches: [Stretch], end: Int) {
  require 0 <= end <= counts.size
  require every bin in 0..end {
    times_covered(stretches, bin) == if is_outlying(heap, bin) { 1 } else { 0 }
  }

  claim stretches.sum(stretch => beads_before(counts, stretch, end))
    == outlying_before(counts, heap, end)

  if end > 0 {
    adds_up_by_bin(counts, heap, stretches, end - 1)
    one_more_bin(counts, stretches, end - 1)
  }
}

proof fn one_more_bin(counts: [Int], stretches: [Stretch], bin: Int) {
  require 0 <= bin < counts.size
  claim stretches.sum(stretch => beads_before(counts, stretch, bin + 1))
    == stretches.sum(stretch => beads_before(counts, stretch, bin))
      + counts[bin] * times_covered(stretches, bin)

  if stretches.size > 0 { one_more_bin(counts, stretches[1..], bin) }
}
