// Where a heap's outliers lie.
import ./pile { Pile, Stretch, bin_count }

// README.md's rule: outliers are the outermost beads on each side, up to eight of them, in bins
// that hold at most four. If an empty bin cuts any off from the heap, only those count.
spec fn is_outlying(heap: [Int], bin: Int) -> Bool {
  mirror = heap.reversed()
  if is_cut_off(heap, 0) or is_cut_off(mirror, 0) {
    is_cut_off(heap, bin) or is_cut_off(mirror, bin_count - 1 - bin)
  } else {
    is_on_thin_edge(heap, bin) or is_on_thin_edge(mirror, bin_count - 1 - bin)
  }
}

// These two look in from the left wall.
spec fn is_on_thin_edge(counts: [Int], bin: Int) -> Bool {
  any inner in 0..counts.size { bin <= inner and is_thin(counts[..inner + 1]) }
}

spec fn is_cut_off(counts: [Int], bin: Int) -> Bool {
  any gap in 0..counts.size {
    bin <= gap and counts[gap] == 0 and is_thin(counts[..gap + 1])
  }
}

spec fn is_thin(counts: [Int]) -> Bool {
  1 <= counts.sum() <= 8 and counts.all(count => count <= 4)
}

// How many of a pile's beads are in the bins of the heap's outliers.
pub spec fn outlying_beads(pile: Pile, heap: Pile) -> Int {
  outlying_before(pile.counts, heap.counts, bin_count)
}

spec fn outlying_before(counts: [Int], heap: [Int], end: Int) -> Int {
  range_list(0, end).sum(bin => if is_outlying(heap, bin) { counts.get(bin) else 0 } else { 0 })
}

pub fn beads_on_fringes(pile: Pile, heap: Pile) -> Int {
  claim result == outlying_beads(pile, heap)

  stretches = fringes(heap)
  proof adds_up_by_bin(pile.counts, heap.counts, stretches, bin_count)
  stretches.sum(fringe => pile.beads_in(fringe))
}

// Beads that fell clear of the rest are the ones that stick in the
// mind, and if there are none of those, it's the beads at the thin edges.
pub fn fringes(heap: Pile) -> List<Stretch> {
  // However outliers are defined, nobody is shown an empty stretch or a crowd and told it's them.
  claim result.size <= 2 and result.all(fringe => 1 <= heap.beads_in(fringe) <= 8)

  claim every bin in 0..bin_count {
    result.count(fringe => fringe.start <= bin < fringe.end)
      == if is_outlying(heap.counts, bin) { 1 } else { 0 }
  }

  prove every width in 0..=bin_count {
    heap.counts.reversed()[..width].sum() == heap.counts[bin_count - width..].sum()
  }

  prove any bin in 0..bin_count { heap.counts[bin] > 4 }
  islands = edges(heap, island_width)
  prove islands.is_empty()
    == not (is_cut_off(heap.counts, 0) or is_cut_off(heap.counts.reversed(), 0))
  if islands.is_empty() { edges(heap, fringe_width) } else { islands }
}

// An edge where nothing fell is left out, since what's drawn there can't be put down to an outlier.
fn edges(heap: Pile, width_of: fn([Int]) -> Int) -> List<Stretch> {
  left = Stretch { start: 0, end: width_of(heap.counts) }
  right = Stretch { start: bin_count - width_of(heap.counts.reversed()), end: bin_count }
  [left, right].filter(edge => heap.beads_in(edge) > 0)
}

// The part of a fringe that an empty bin cuts off from the rest of the heap.
fn island_width(counts: [Int]) -> Int {
  claim 0 <= result <= counts.size and (every bin in 0..result { counts[bin] <= 4 })
  claim if counts.all(count => count >= 0) {
    every bin in 0..counts.size {
      is_cut_off(counts, bin) == (bin < result and counts[..result].sum() > 0)
    }
  }

  gap = counts[..fringe_width(counts)].find_last_where(count => count == 0) else return 0
  gap + 1
}

// A fringe has at most four beads in any bin, and eight in all.
fn fringe_width(counts: [Int]) -> Int {
  claim 0 <= result <= counts.size and (every bin in 0..result { counts[bin] <= 4 })
  claim counts[..result].sum() <= 8
  claim result == counts.size or counts[result] > 4 or counts[..result + 1].sum() > 8
  claim if counts.all(count => count >= 0) {
    every bin in 0..counts.size {
      is_on_thin_edge(counts, bin) == (bin < result and counts[..result].sum() > 0)
    }
  }

  var beads = 0
  for width, count in counts {
    beads += count
    if count > 4 or beads > 8 { return width }
  }

  counts.size
}

spec fn beads_before(counts: [Int], stretch: Stretch, end: Int) -> Int {
  if not (0 <= end <= counts.size) { return 0 }
  counts[min(stretch.start, end)..min(stretch.end, end)].sum()
}

// Stretches that cover each outlying bin once hold the beads of just those bins.
proof fn adds_up_by_bin(counts: [Int], heap: [Int], stretches: [Stretch], end: Int) {
  require 0 <= end <= counts.size
  require every bin in 0..end {
    stretches.count(fringe => fringe.start <= bin < fringe.end)
      == if is_outlying(heap, bin) { 1 } else { 0 }
  }

  claim stretches.sum(fringe => beads_before(counts, fringe, end))
    == outlying_before(counts, heap, end)

  if end > 0 {
    adds_up_by_bin(counts, heap, stretches, end - 1)
    one_more_bin(counts, stretches, end - 1)
  }
}

proof fn one_more_bin(counts: [Int], stretches: [Stretch], bin: Int) {
  require 0 <= bin < counts.size
  claim stretches.sum(fringe => beads_before(counts, fringe, bin + 1))
    == stretches.sum(fringe => beads_before(counts, fringe, bin))
      + counts[bin] * stretches.count(fringe => fringe.start <= bin < fringe.end)

  if stretches.size > 0 { one_more_bin(counts, stretches[1..], bin) }
}
