// Whether a pile has a second hump. A hundred beads make a ragged pile, so bins are judged in
// pairs, and a notch or a few strays don't count.
import ./pile { Pile, Stretch, bin_count }

const smallest_hump = 10

// Two neighboring bins, named by the one on the left.
pub type Pair = Int where 0 <= it < bin_count - 1

pub data Humps { left: Pair, valley: Pair, right: Pair }

pub fn Humps.left_side(self) -> Stretch { Stretch { start: 0, end: @valley } }
pub fn Humps.floor(self) -> Stretch { Stretch { start: @valley, end: @valley + 2 } }
pub fn Humps.right_side(self) -> Stretch { Stretch { start: @valley + 2, end: bin_count } }

// Two pairs of bins hold at least ten beads each, and a pair between them holds at most half as
// many as either.
pub spec fn has_two_humps(pile: Pile) -> Bool {
  any valley in 0..bin_count - 1 { is_valley(pile.counts, valley) }
}

spec fn is_valley(counts: [Int], valley: Pair) -> Bool {
  require counts.size == bin_count

  any left in 0..valley - 1 {
    any right in valley + 2..bin_count - 1 {
      lower = min(counts[left] + counts[left + 1], counts[right] + counts[right + 1])
      lower >= 10 and 2 * (counts[valley] + counts[valley + 1]) <= lower
    }
  }
}

// Finds the deepest valley that has a hump on each side.
pub fn find_humps(pile: Pile) -> Humps? {
  claim (result is not none) == has_two_humps(pile)

  var best: Humps? = none
  for valley in 2..bin_count - 3 {
    invariant if best is some(found) {
      is_valley(pile.counts, found.valley)
    } else {
      every earlier in 0..valley { not is_valley(pile.counts, earlier) }
    }

    left = fullest_pair(pile, 0, valley - 2)
    right = fullest_pair(pile, valley + 2, bin_count - 2)
    humps = Humps { left, valley, right }
    lower = humps.lower_top(pile)
    if lower < smallest_hump or 2 * beads_at(pile, valley) > lower { continue }
    if best is some(other) and other.depth(pile) >= humps.depth(pile) { continue }
    best = humps
  }

  best
}

// How far a pile dips between these two places. It's negative if the pile rises there.
pub fn Humps.depth(self, pile: Pile) -> Int { @lower_top(pile) - beads_at(pile, @valley) }

fn Humps.lower_top(self, pile: Pile) -> Int { min(beads_at(pile, @left), beads_at(pile, @right)) }

fn beads_at(pile: Pile, pair: Pair) -> Int { pile.counts[pair] + pile.counts[pair + 1] }

fn fullest_pair(pile: Pile, first: Pair, last: Pair) -> Pair {
  require first <= last
  claim first <= result <= last
  claim every pair in first..=last { beads_at(pile, pair) <= beads_at(pile, result) }

  var fullest = first
  for pair in first..=last {
    if beads_at(pile, pair) > beads_at(pile, fullest) { fullest = pair }
  }

  fullest
}
