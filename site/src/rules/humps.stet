// Whether a pile has a second hump. A hundred beads make a ragged pile, so bins are judged in
// pairs, and a notch or a few strays don't count.
import ./pile { Bin, Pile, Stretch, bin_count }

const smallest_hump = 10

// Two neighboring bins, named by the one on the left.
pub type Pair = Int where 0 <= it < bin_count - 1

pub data Humps { left: Pair, valley: Pair, right: Pair }

pub fn Humps.left_side(self) -> Stretch { Stretch { start: 0, end: @valley } }
pub fn Humps.floor(self) -> Stretch { Stretch { start: @valley, end: @valley + 2 } }
pub fn Humps.right_side(self) -> Stretch { Stretch { start: @valley + 2, end: bin_count } }

// Two pairs of bins hold at least ten beads each, and a pair between them holds at most half as
// many as either.
pub spec fn has_two_humps(pile: Pile) -> Bool {
  any valley in 0..bin_count - 1 { is_valley(pile.counts, valley) }
}

spec fn is_valley(counts: [Int], valley: Pair) -> Bool {
  require counts.size == bin_count

  any left in 0..valley - 1 {
    any right in valley + 2..bin_count - 1 { are_humps(counts, left, valley, right) }
  }
}

spec fn are_humps(counts: [Int], left: Pair, valley: Pair, right: Pair) -> Bool {
  require counts.size == bin_count

  lower = min(counts[left] + counts[left + 1], counts[right] + counts[right + 1])
  left + 2 <= valley <= right - 2
    and lower >= 10
    and 2 * (counts[valley] + counts[valley + 1]) <= lower
}

// These bins take in a hump, and stop short of a valley that parts it from another on its right.
pub spec fn holds_left_hump(pile: Pile, bins: Stretch) -> Bool {
  any humps: Humps {
    are_humps(pile.counts, humps.left, humps.valley, humps.right)
      and bins.start <= humps.left
      and humps.left + 2 <= bins.end <= humps.valley
  }
}

pub spec fn holds_right_hump(pile: Pile, bins: Stretch) -> Bool {
  any humps: Humps {
    are_humps(pile.counts, humps.left, humps.valley, humps.right)
      and humps.valley + 2 <= bins.start <= humps.right
      and humps.right + 2 <= bins.end
  }
}

pub spec fn lies_between_humps(pile: Pile, bins: Stretch) -> Bool {
  bins.end == bins.start + 2 and is_valley(pile.counts, bins.start)
}

// Whichever valley the heap is split at, the guess has under a third of the beads on one side.
pub spec fn leaves_out_a_hump(guess: Pile, heap: Pile) -> Bool {
  has_two_humps(heap)
    and (every valley in 0..bin_count - 1 {
      if is_valley(heap.counts, valley) {
        3 * guess.counts[..valley].sum() < heap.counts[..valley].sum()
          or 3 * guess.counts[valley + 2..].sum() < heap.counts[valley + 2..].sum()
      }
    })
}

// The guess dips at a bin that has at least ten of the heap's beads on each side. A dent of one
// bead doesn't count, since rounding a sketch can leave that.
pub spec fn dips_within(guess: Pile, heap: Pile) -> Bool {
  any low in 0..bin_count { dips_at(guess, heap, low) }
}

internal spec fn dips_at(guess: Pile, heap: Pile, low: Bin) -> Bool {
  heap.counts[..low].sum() >= 10
    and heap.counts[low + 1..].sum() >= 10
    and (any left in 0..low { guess.counts[left] >= guess.counts[low] + 2 })
    and (any right in low + 1..bin_count { guess.counts[right] >= guess.counts[low] + 2 })
}

// A guess that's three beads lower in the heap's valley than at its humps has such a dip.
pub proof fn dips_at_valley(guess: Pile, heap: Pile, humps: Humps) {
  require humps.depth(guess) > 2
  claim if is_reading(heap, humps) { dips_within(guess, heap) }
}

// A reading picks one of the deepest valleys, and one of the fullest pairs on each side of it.
pub spec fn is_reading(pile: Pile, humps: Humps) -> Bool {
  are_fullest_humps(pile, humps)
    and (every other: Humps {
      if are_fullest_humps(pile, other) { other.depth(pile) <= humps.depth(pile) }
    })
}

internal spec fn are_fullest_humps(pile: Pile, humps: Humps) -> Bool {
  are_humps(pile.counts, humps.left, humps.valley, humps.right)
    and is_fullest(pile, humps.left, 0, humps.valley - 2)
    and is_fullest(pile, humps.right, humps.valley + 2, bin_count - 2)
}

spec fn is_fullest(pile: Pile, pair: Pair, first: Int, last: Int) -> Bool {
  first <= pair <= last
    and (every other: Pair {
      if first <= other <= last { beads_at(pile, other) <= beads_at(pile, pair) }
    })
}

pub fn is_double_humped(pile: Pile) -> Bool {
  claim result == has_two_humps(pile)

  for valley in 2..bin_count - 3 {
    if parts_two_humps(pile, valley) { return true }
  }

  false
}

fn parts_two_humps(pile: Pile, valley: Pair) -> Bool {
  require 2 <= valley < bin_count - 3
  claim result == is_valley(pile.counts, valley)

  left = fullest_pair(pile, 0, valley - 2)
  right = fullest_pair(pile, valley + 2, bin_count - 2)
  lower = min(beads_at(pile, left), beads_at(pile, right))
  lower >= smallest_hump and 2 * beads_at(pile, valley) <= lower
}

// All of a pile's readings, from left to right.
pub fn readings_of(pile: Pile) -> List<Humps> {
  claim result.is_empty() == not has_two_humps(pile)
  claim every humps: Humps { result.has(humps) == is_reading(pile, humps) }

  var found = List<Humps>()
  for valley in 2..bin_count - 3 {
    invariant found.is_empty()
      == (every earlier in 0..valley { not is_valley(pile.counts, earlier) })
    invariant every humps: Humps {
      found.has(humps) == (humps.valley < valley and are_fullest_humps(pile, humps))
    }

    found.append(humps_around(pile, valley))
  }

  deepest = found.map(humps => humps.depth(pile)).max()
  found.filter(humps => humps.depth(pile) == deepest)
}

fn humps_around(pile: Pile, valley: Pair) -> List<Humps> {
  require 2 <= valley < bin_count - 3
  claim result.is_empty() == not is_valley(pile.counts, valley)
  claim every humps: Humps {
    result.has(humps) == (humps.valley == valley and are_fullest_humps(pile, humps))
  }

  if not parts_two_humps(pile, valley) { return [] }
  lefts = fullest_pairs(pile, 0, valley - 2)
  rights = fullest_pairs(pile, valley + 2, bin_count - 2)
  prove every left in lefts {
    every right in rights { are_fullest_humps(pile, Humps { left, valley, right }) }
  }

  prove every humps: Humps {
    if humps.valley == valley and are_fullest_humps(pile, humps) {
      lefts.has(humps.left) and rights.has(humps.right)
    }
  }

  lefts.flat_map(left => rights.map(right => Humps { left, valley, right }))
}

pub fn has_dip_within(guess: Pile, heap: Pile) -> Bool {
  claim result == dips_within(guess, heap)

  for low, count in guess.counts {
    if min(heap.counts[..low].sum(), heap.counts[low + 1..].sum()) < smallest_hump { continue }
    if rises_above(guess.counts[..low], count) and rises_above(guess.counts[low + 1..], count) {
      return true
    }
  }

  false
}

fn rises_above(counts: [Int], floor: Int) -> Bool { counts.any(count => count > floor + 1) }

// How far a pile dips between these two places. It's negative if the pile rises there.
pub fn Humps.depth(self, pile: Pile) -> Int {
  min(beads_at(pile, @left), beads_at(pile, @right)) - beads_at(pile, @valley)
}

internal fn beads_at(pile: Pile, pair: Pair) -> Int { pile.counts[pair] + pile.counts[pair + 1] }

fn fullest_pair(pile: Pile, first: Pair, last: Pair) -> Pair {
  require first <= last
  claim is_fullest(pile, result, first, last)

  var top = first
  for pair in first..=last {
    invariant is_fullest(pile, top, first, max(first, pair - 1))

    if beads_at(pile, pair) > beads_at(pile, top) { top = pair }
  }

  top
}

fn fullest_pairs(pile: Pile, first: Pair, last: Pair) -> List<Pair> {
  require first <= last
  claim not result.is_empty()
  claim every pair: Pair { result.has(pair) == is_fullest(pile, pair, first, last) }

  top = fullest_pair(pile, first, last)
  var fullest = List<Pair>()
  for pair in first..=last {
    invariant every other: Pair {
      fullest.has(other) == (first <= other < pair and beads_at(pile, other) == beads_at(pile, top))
    }

    if beads_at(pile, pair) == beads_at(pile, top) { fullest.push(pair) }
  }

  fullest
}
