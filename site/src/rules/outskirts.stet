// Where a heap's outliers lie.
import ./humps { has_two_humps }
import ./pile { Pile, Stretch, bin_count }

// README.md's rule: outliers are the outermost beads on each side, up to eight of them, in bins
// that hold at most four. Unless the heap has two humps, so are up to 15 that lie beyond two empty
// bins. If any are cut off from the heap, only those count.
spec fn is_outlying(heap: Pile, bin: Int) -> Bool {
  (counts, mirror, has_one_hump) = (heap.counts, heap.counts.reversed(), not has_two_humps(heap))
  if is_cut_off(counts, has_one_hump, 0) or is_cut_off(mirror, has_one_hump, 0) {
    is_cut_off(counts, has_one_hump, bin) or is_cut_off(mirror, has_one_hump, bin_count - 1 - bin)
  } else {
    is_on_thin_edge(counts, bin) or is_on_thin_edge(mirror, bin_count - 1 - bin)
  }
}

// These four look in from the left wall.
spec fn is_on_thin_edge(counts: [Int], bin: Int) -> Bool {
  any inner in 0..counts.size { bin <= inner and is_thin(counts[..inner + 1]) }
}

spec fn is_cut_off(counts: [Int], has_one_hump: Bool, bin: Int) -> Bool {
  is_on_thin_island(counts, bin) or (has_one_hump and is_far_off(counts, bin))
}

spec fn is_far_off(counts: [Int], bin: Int) -> Bool {
  any gap in 1..counts.size {
    bin <= gap and counts[gap - 1] == 0 and counts[gap] == 0 and 1 <= counts[..gap + 1].sum() <= 15
  }
}

spec fn is_on_thin_island(counts: [Int], bin: Int) -> Bool {
  any gap in 0..counts.size {
    bin <= gap and counts[gap] == 0 and is_thin(counts[..gap + 1])
  }
}

spec fn is_thin(counts: [Int]) -> Bool {
  1 <= counts.sum() <= 8 and counts.all(count => count <= 4)
}

// How many of a pile's beads are in the bins of the heap's outliers.
pub spec fn outlying_beads(pile: Pile, heap: Pile) -> Int {
  outlying_before(pile.counts, heap, bin_count)
}

spec fn outlying_before(counts: [Int], heap: Pile, end: Int) -> Int {
  range_list(0, end).sum(bin => if is_outlying(heap, bin) { counts.get(bin) else 0 } else { 0 })
}

pub fn beads_on_fringes(pile: Pile, heap: Pile) -> Int {
  claim result == outlying_beads(pile, heap)

  stretches = fringes(heap)
  proof adds_up_by_bin(pile.counts, heap, stretches, bin_count)
  stretches.sum(fringe => pile.beads_in(fringe))
}

// Beads that fell clear of the rest are the ones that stick in the
// mind, and if there are none of those, it's the beads at the thin edges.
pub fn fringes(heap: Pile) -> List<Stretch> {
  // However outliers are defined, nobody is shown an empty stretch or a crowd and told it's them.
  claim result.size <= 2 and result.all(fringe => 1 <= heap.beads_in(fringe) <= 15)
  claim if has_two_humps(heap) { result.all(fringe => heap.beads_in(fringe) <= 8) }

  // Nor is any of a few far-off beads left out, unless they could be a second hump.
  claim every gap in 0..bin_count - 1 {
    if not has_two_humps(heap) and heap.counts[gap] == 0 and heap.counts[gap + 1] == 0 {
      beads = heap.counts[..gap].sum()
      (if 1 <= beads <= 15 {
        result.any(fringe => fringe.start == 0 and fringe.end >= gap + 2)
      })
        and (if 85 <= beads <= 99 {
          result.any(fringe => fringe.start <= gap and fringe.end == bin_count)
        })
    }
  }

  claim every bin in 0..bin_count {
    result.count(fringe => fringe.start <= bin < fringe.end)
      == if is_outlying(heap, bin) { 1 } else { 0 }
  }

  prove every width in 0..=bin_count {
    heap.counts.reversed()[..width].sum() == heap.counts[bin_count - width..].sum()
  }

  prove any bin in 0..bin_count { heap.counts[bin] > 4 }
  islands = edges(heap, island_width)
  prove islands.is_empty()
    == not (is_on_thin_island(heap.counts, 0) or is_on_thin_island(heap.counts.reversed(), 0))
  if islands.is_empty() { edges(heap, fringe_width) } else { islands }
}

// An edge where nothing fell is left out, since what's drawn there can't be put down to an outlier.
fn edges(heap: Pile, width_of: fn([Int]) -> Int) -> List<Stretch> {
  left = Stretch { start: 0, end: width_of(heap.counts) }
  right = Stretch { start: bin_count - width_of(heap.counts.reversed()), end: bin_count }
  [left, right].filter(edge => heap.beads_in(edge) > 0)
}

// The part of a fringe that an empty bin cuts off from the rest of the heap.
fn island_width(counts: [Int]) -> Int {
  claim 0 <= result <= counts.size and (every bin in 0..result { counts[bin] <= 4 })
  claim if counts.all(count => count >= 0) {
    every bin in 0..counts.size {
      is_on_thin_island(counts, bin) == (bin < result and counts[..result].sum() > 0)
    }
  }

  gap = counts[..fringe_width(counts)].find_last_where(count => count == 0) else return 0
  gap + 1
}

// A fringe has at most four beads in any bin, and eight in all.
fn fringe_width(counts: [Int]) -> Int {
  claim 0 <= result <= counts.size and (every bin in 0..result { counts[bin] <= 4 })
  claim counts[..result].sum() <= 8
  claim result == counts.size or counts[result] > 4 or counts[..result + 1].sum() > 8
  claim if counts.all(count => count >= 0) {
    every bin in 0..counts.size {
      is_on_thin_edge(counts, bin) == (bin < result and counts[..result].sum() > 0)
    }
  }

  var beads = 0
  for width, count in counts {
    beads += count
    if count > 4 or beads > 8 { return width }
  }

  counts.size
}

spec fn beads_before(counts: [Int], stretch: Stretch, end: Int) -> Int {
  if not (0 <= end <= counts.size) { return 0 }
  counts[min(stretch.start, end)..min(stretch.end, end)].sum()
}

// Stretches that cover each outlying bin once hold the beads of just those bins.
proof fn adds_up_by_bin(counts: [Int], heap: Pile, stretches: [Stretch], end: Int) {
  require 0 <= end <= counts.size
  require every bin in 0..end {
    stretches.count(fringe => fringe.start <= bin < fringe.end)
      == if is_outlying(heap, bin) { 1 } else { 0 }
  }

  claim stretches.sum(fringe => beads_before(counts, fringe, end))
    == outlying_before(counts, heap, end)

  if end > 0 {
    adds_up_by_bin(counts, heap, stretches, end - 1)
    one_more_bin(counts, stretches, end - 1)
  }
}

proof fn one_more_bin(counts: [Int], stretches: [Stretch], bin: Int) {
  require 0 <= bin < counts.size
  claim stretches.sum(fringe => beads_before(counts, fringe, bin + 1))
    == stretches.sum(fringe => beads_before(counts, fringe, bin))
      + counts[bin] * stretches.count(fringe => fringe.start <= bin < fringe.end)

  if stretches.size > 0 { one_more_bin(counts, stretches[1..], bin) }
}
