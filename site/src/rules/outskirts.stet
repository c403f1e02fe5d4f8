// Where a heap's outliers lie.
import ./humps { has_two_humps, is_double_humped }
import ./pile { Bin, Pile, Stretch, bin_count }

// README.md's rule: outliers are the outermost beads on each side, up to eight of them, in bins
// that hold at most four. Unless the heap has two humps, so are up to 15 that lie beyond two empty
// bins. If any are cut off from the heap, only those count.
spec fn is_outlying(heap: Pile, bin: Int) -> Bool {
  (counts, mirror, has_one_hump) = (heap.counts, heap.counts.reversed(), not has_two_humps(heap))
  if is_cut_off(counts, has_one_hump, 0) or is_cut_off(mirror, has_one_hump, 0) {
    is_cut_off(counts, has_one_hump, bin) or is_cut_off(mirror, has_one_hump, bin_count - 1 - bin)
  } else {
    is_on_thin_edge(counts, bin) or is_on_thin_edge(mirror, bin_count - 1 - bin)
  }
}

// These four look in from the left wall.
spec fn is_on_thin_edge(counts: [Int], bin: Int) -> Bool {
  any inner in 0..counts.size { bin <= inner and is_thin(counts[..inner + 1]) }
}

spec fn is_cut_off(counts: [Int], has_one_hump: Bool, bin: Int) -> Bool {
  opaque

  is_on_thin_island(counts, bin) or (has_one_hump and is_far_off(counts, bin))
}

spec fn is_far_off(counts: [Int], bin: Int) -> Bool {
  any gap in 1..counts.size {
    bin <= gap and counts[gap - 1] == 0 and counts[gap] == 0 and 1 <= counts[..gap + 1].sum() <= 15
  }
}

spec fn is_on_thin_island(counts: [Int], bin: Int) -> Bool {
  any gap in 0..counts.size {
    bin <= gap and counts[gap] == 0 and is_thin(counts[..gap + 1])
  }
}

spec fn is_thin(counts: [Int]) -> Bool {
  1 <= counts.sum() <= 8 and counts.all(count => count <= 4)
}

// How many of a pile's beads are in the bins of the heap's outliers.
pub spec fn outlying_beads(pile: Pile, heap: Pile) -> Int {
  outlying_before(pile.counts, heap, bin_count)
}

spec fn outlying_before(counts: [Int], heap: Pile, end: Int) -> Int {
  range_list(0, end).sum(bin => if is_outlying(heap, bin) { counts.get(bin) else 0 } else { 0 })
}

pub fn beads_on_fringes(pile: Pile, heap: Pile) -> Int {
  claim result == outlying_beads(pile, heap)

  stretches = fringes(heap)
  proof adds_up_by_bin(pile.counts, heap, stretches, bin_count)
  stretches.sum(fringe => pile.beads_in(fringe))
}

// Beads that fell clear of the rest are the ones that stick in the
// mind, and if there are none of those, it's the beads at the thin edges.
pub fn fringes(heap: Pile) -> List<Stretch> {
  // However outliers are defined, nobody is shown an empty stretch or a crowd and told it's them.
  claim result.size <= 2 and result.all(fringe => 1 <= heap.beads_in(fringe) <= 15)
  claim if has_two_humps(heap) { result.all(fringe => heap.beads_in(fringe) <= 8) }

  claim every bin in 0..bin_count {
    result.count(fringe => fringe.start <= bin < fringe.end)
      == if is_outlying(heap, bin) { 1 } else { 0 }
  }

  proof sums_from_the_right(heap.counts, bin_count)
  prove any bin in 0..bin_count { heap.counts[bin] > 4 }
  has_one_hump = not is_double_humped(heap)
  islands = edges(heap, counts => cut_off_width(counts, has_one_hump))

  // The two sides can't meet, since most of the beads lie between them.
  spec left = cut_off_width(heap.counts, has_one_hump)
  spec right = cut_off_width(heap.counts.reversed(), has_one_hump)
  prove left + right <= bin_count
  prove every bin in 0..bin_count {
    islands.count(fringe => fringe.start <= bin < fringe.end)
      == if is_cut_off(heap.counts, has_one_hump, bin)
          or is_cut_off(heap.counts.reversed(), has_one_hump, bin_count - 1 - bin) {
            1
          } else {
            0
          }
  }

  prove islands.is_empty()
    == not (is_cut_off(heap.counts, has_one_hump, 0)
      or is_cut_off(heap.counts.reversed(), has_one_hump, 0))
  if islands.is_empty() { edges(heap, fringe_width) } else { islands }
}

// None of a few far-off beads is left out of the bins that `fringes` covers, unless the heap has
// two humps. `gap` is the first of two empty bins.
pub proof fn counts_far_off_beads(heap: Pile, gap: Int, bin: Bin) {
  require not has_two_humps(heap)
  require 0 <= gap < bin_count - 1 and heap.counts[gap] == 0 and heap.counts[gap + 1] == 0
  require (bin <= gap + 1 and 1 <= heap.counts[..gap].sum() <= 15)
    or (bin >= gap and 1 <= heap.counts[gap + 2..].sum() <= 15)
  claim is_outlying(heap, bin)

  sums_from_the_right(heap.counts, bin_count)
  prove heap.counts.reversed()[..bin_count - gap].sum() == heap.counts[gap + 2..].sum()
}

// An edge where nothing fell is left out, since what's drawn there can't be put down to an outlier.
fn edges(heap: Pile, width_of: fn([Int]) -> Int) -> List<Stretch> {
  left = Stretch { start: 0, end: width_of(heap.counts) }
  right = Stretch { start: bin_count - width_of(heap.counts.reversed()), end: bin_count }
  [left, right].filter(edge => heap.beads_in(edge) > 0)
}

// In a heap with two humps, the far-off beads may be one of them.
fn cut_off_width(counts: [Int], has_one_hump: Bool) -> Int {
  claim 0 <= result <= counts.size
  claim if counts.all(count => count >= 0) {
    counts[..result].sum() <= if has_one_hump { 15 } else { 8 }
  }

  claim if counts.all(count => count >= 0) {
    every bin in 0..counts.size {
      is_cut_off(counts, has_one_hump, bin) == (bin < result and counts[..result].sum() > 0)
    }
  }

  if has_one_hump { max(island_width(counts), far_off_width(counts)) } else { island_width(counts) }
}

// Through the innermost two empty bins that have at most 15 beads between them and the wall.
fn far_off_width(counts: [Int]) -> Int {
  claim 0 <= result <= counts.size and counts[..result].sum() <= 15
  claim if counts.all(count => count >= 0) {
    every bin in 0..counts.size {
      is_far_off(counts, bin) == (bin < result and counts[..result].sum() > 0)
    }
  }

  for gap in reverse 1..counts.size {
    if counts[gap - 1] == 0 and counts[gap] == 0 and counts[..gap + 1].sum() <= 15 {
      return gap + 1
    }
  }

  0
}

// The part of a fringe that an empty bin cuts off from the rest of the heap.
fn island_width(counts: [Int]) -> Int {
  claim 0 <= result <= counts.size and (every bin in 0..result { counts[bin] <= 4 })
  claim if counts.all(count => count >= 0) {
    every bin in 0..counts.size {
      is_on_thin_island(counts, bin) == (bin < result and counts[..result].sum() > 0)
    }
  }

  gap = counts[..fringe_width(counts)].find_last_where(count => count == 0) else return 0
  gap + 1
}

// A fringe has at most four beads in any bin, and eight in all.
fn fringe_width(counts: [Int]) -> Int {
  claim 0 <= result <= counts.size and (every bin in 0..result { counts[bin] <= 4 })
  claim counts[..result].sum() <= 8
  claim result == counts.size or counts[result] > 4 or counts[..result + 1].sum() > 8
  claim if counts.all(count => count >= 0) {
    every bin in 0..counts.size {
      is_on_thin_edge(counts, bin) == (bin < result and counts[..result].sum() > 0)
    }
  }

  var beads = 0
  for width, count in counts {
    beads += count
    if count > 4 or beads > 8 { return width }
  }

  counts.size
}

proof fn sums_from_the_right(counts: [Int], widest: Int) {
  require 0 <= widest <= counts.size
  claim every width in 0..=widest {
    counts.reversed()[..width].sum() == counts[counts.size - width..].sum()
  }

  if widest > 0 { sums_from_the_right(counts, widest - 1) }
}

spec fn beads_before(counts: [Int], stretch: Stretch, end: Int) -> Int {
  if not (0 <= end <= counts.size) { return 0 }
  counts[min(stretch.start, end)..min(stretch.end, end)].sum()
}

// Stretches that cover each outlying bin once hold the beads of just those bins.
proof fn adds_up_by_bin(counts: [Int], heap: Pile, stretches: [Stretch], end: Int) {
  require 0 <= end <= counts.size
  require every bin in 0..end {
    stretches.count(fringe => fringe.start <= bin < fringe.end)
      == if is_outlying(heap, bin) { 1 } else { 0 }
  }

  claim stretches.sum(fringe => beads_before(counts, fringe, end))
    == outlying_before(counts, heap, end)

  if end > 0 {
    adds_up_by_bin(counts, heap, stretches, end - 1)
    one_more_bin(counts, stretches, end - 1)
  }
}

proof fn one_more_bin(counts: [Int], stretches: [Stretch], bin: Int) {
  require 0 <= bin < counts.size
  claim stretches.sum(fringe => beads_before(counts, fringe, bin + 1))
    == stretches.sum(fringe => beads_before(counts, fringe, bin))
      + counts[bin] * stretches.count(fringe => fringe.start <= bin < fringe.end)

  if stretches.size > 0 { one_more_bin(counts, stretches[1..], bin) }
}
