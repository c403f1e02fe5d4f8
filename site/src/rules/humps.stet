// Whether a pile has a second hump. A hundred beads make a ragged pile, so bins are judged in
// pairs, and a notch or a few strays don't count.
import ./pile { Pile, Stretch, bin_count }

const smallest_hump = 10

// Two neighboring bins, named by the one on the left.
pub type Pair = Int where 0 <= it < bin_count - 1

pub data Humps { left: Pair, valley: Pair, right: Pair }

pub fn Humps.left_side(self) -> Stretch { Stretch { start: 0, end: @valley } }
pub fn Humps.floor(self) -> Stretch { Stretch { start: @valley, end: @valley + 2 } }
pub fn Humps.right_side(self) -> Stretch { Stretch { start: @valley + 2, end: bin_count } }

// Two pairs of bins hold at least ten beads each, and a pair between them holds at most half as
// many as either.
pub spec fn has_two_humps(pile: Pile) -> Bool {
  any valley in 0..bin_count - 1 { is_valley(pile.counts, valley) }
}

spec fn is_valley(counts: [Int], valley: Pair) -> Bool {
  require counts.size == bin_count

  any left in 0..valley - 1 {
    any right in valley + 2..bin_count - 1 { are_humps(counts, left, valley, right) }
  }
}

spec fn are_humps(counts: [Int], left: Pair, valley: Pair, right: Pair) -> Bool {
  require counts.size == bin_count

  lower = min(counts[left] + counts[left + 1], counts[right] + counts[right + 1])
  left + 2 <= valley <= right - 2
    and lower >= 10
    and 2 * (counts[valley] + counts[valley + 1]) <= lower
}

// These bins take in a hump, and stop short of a valley that parts it from another on its right.
pub spec fn holds_left_hump(pile: Pile, bins: Stretch) -> Bool {
  any humps: Humps {
    are_humps(pile.counts, humps.left, humps.valley, humps.right)
      and bins.start <= humps.left
      and humps.left + 2 <= bins.end <= humps.valley
  }
}

pub spec fn holds_right_hump(pile: Pile, bins: Stretch) -> Bool {
  any humps: Humps {
    are_humps(pile.counts, humps.left, humps.valley, humps.right)
      and humps.valley + 2 <= bins.start <= humps.right
      and humps.right + 2 <= bins.end
  }
}

pub spec fn lies_between_humps(pile: Pile, bins: Stretch) -> Bool {
  bins.end == bins.start + 2 and is_valley(pile.counts, bins.start)
}

// Whichever valley the heap is split at, the guess has under a third of the beads on one side.
pub spec fn leaves_out_a_hump(guess: Pile, heap: Pile) -> Bool {
  has_two_humps(heap)
    and (every valley in 0..bin_count - 1 {
      if is_valley(heap.counts, valley) {
        3 * guess.counts[..valley].sum() < heap.counts[..valley].sum()
          or 3 * guess.counts[valley + 2..].sum() < heap.counts[valley + 2..].sum()
      }
    })
}

// The guess dips at a bin that has at least ten of the heap's beads on each side. A dent of one
// bead doesn't count, since rounding a sketch can leave that.
pub spec fn dips_within(guess: Pile, heap: Pile) -> Bool {
  any low in 0..bin_count {
    heap.counts[..low].sum() >= 10
      and heap.counts[low + 1..].sum() >= 10
      and (any left in 0..low { guess.counts[left] >= guess.counts[low] + 2 })
      and (any right in low + 1..bin_count { guess.counts[right] >= guess.counts[low] + 2 })
  }
}

// A reading picks one of the deepest valleys, and one of the fullest pairs on each side of it.
// These are all of them, from left to right.
pub fn readings_of(pile: Pile) -> List<Humps> {
  claim result.is_empty() == not has_two_humps(pile)
  claim every humps in result {
    are_humps(pile.counts, humps.left, humps.valley, humps.right)
  }

  var found = List<Humps>()
  for valley in 2..bin_count - 3 { found.append(humps_around(pile, valley)) }

  deepest = found.map(humps => humps.depth(pile)).max()
  found.filter(humps => humps.depth(pile) == deepest)
}

// Each choice of the fullest pairs on the two sides, or none if this is no valley.
fn humps_around(pile: Pile, valley: Pair) -> List<Humps> {
  var found = List<Humps>()
  for left in fullest_pairs(pile, 0, valley - 2) {
    for right in fullest_pairs(pile, valley + 2, bin_count - 2) {
      humps = Humps { left, valley, right }
      lower = humps.lower_top(pile)
      if lower >= smallest_hump and 2 * beads_at(pile, valley) <= lower { found.push(humps) }
    }
  }

  found
}

pub fn has_dip_within(guess: Pile, heap: Pile) -> Bool {
  claim result == dips_within(guess, heap)

  for low, count in guess.counts {
    if min(heap.counts[..low].sum(), heap.counts[low + 1..].sum()) < smallest_hump { continue }
    if rises_above(guess.counts[..low], count) and rises_above(guess.counts[low + 1..], count) {
      return true
    }
  }

  false
}

fn rises_above(counts: [Int], floor: Int) -> Bool { counts.any(count => count > floor + 1) }

// How far a pile dips between these two places. It's negative if the pile rises there.
pub fn Humps.depth(self, pile: Pile) -> Int { @lower_top(pile) - beads_at(pile, @valley) }

fn Humps.lower_top(self, pile: Pile) -> Int { min(beads_at(pile, @left), beads_at(pile, @right)) }

fn beads_at(pile: Pile, pair: Pair) -> Int { pile.counts[pair] + pile.counts[pair + 1] }

fn fullest_pairs(pile: Pile, first: Pair, last: Pair) -> List<Pair> {
  var fullest = List<Pair>(), most = 0
  for pair in first..=last {
    beads = beads_at(pile, pair)
    if beads > most { fullest.clear() }
    most = max(most, beads)
    if beads == most { fullest.push(pair) }
  }

  fullest
}
