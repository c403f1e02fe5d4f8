// The score: the fewest one-bin moves that turn a guess into the true pile.
import ./pile { Bin, Pile, bin_count }

// One bead's move into the next bin.
pub data Hop { from: Bin, to: Bin } where to == from + 1 or to == from - 1

// A shortest list of hops that turns the guess into the truth. Its size is the score, and the page
// plays these very hops. Each bead's hops are together in the list.
pub fn fewest_hops(guess: Pile, truth: Pile) -> List<Hop> {
  claim turns_into(guess.counts, result, truth.counts)
  claim every other: List<Hop> {
    if turns_into(guess.counts, other, truth.counts) { result.size <= other.size }
  }

  claim result.size == hops_apart(guess.counts, truth.counts)
  claim result.is_empty() == (guess.counts == truth.counts)
  claim terminates

  var counts = copy guess.counts, hops = List<Hop>()
  while next_source(counts, truth.counts, hops.last()?.to) is some(from) {
    invariant are_comparable(counts, truth.counts) and turns_into(guess.counts, hops, counts)
    invariant hops.size + hops_apart(counts, truth.counts) == hops_apart(guess.counts, truth.counts)
    decreases hops_apart(counts, truth.counts)

    hop = helpful_hop(counts, truth.counts, from)
    counts[hop.from] -= 1
    counts[hop.to] += 1
    hops.push(hop)
  }

  prove every other: List<Hop> {
    if turns_into(guess.counts, other, truth.counts) { hops.size <= other.size }
  } by {
    no_shortcut(guess.counts, other, truth.counts)
  }

  hops
}

// A bead keeps going until it finds a bin that needs it. The next one starts from the bin that has
// the most to spare.
fn next_source(counts: [Int], truth: [Int], landed: Bin?) -> Bin? {
  proved require are_comparable(counts, truth)
  claim if result is some(bin) { counts[bin] > truth[bin] } else { counts == truth }

  if landed is some(bin) and counts[bin] > truth[bin] { return bin }
  var fullest: Bin = 0
  for bin in 0..bin_count {
    if counts[bin] - truth[bin] > counts[fullest] - truth[fullest] { fullest = bin }
  }

  if counts[fullest] > truth[fullest] { return fullest }
  proof equal_if_none_to_spare(counts, truth)
  none
}

// If the bins on the left aren't short of beads, then those on the right must be.
fn helpful_hop(counts: [Int], truth: [Int], from: Bin) -> Hop {
  proved require are_comparable(counts, truth) and counts[from] > truth[from]
  claim result.from == from
  claim hops_apart(after_hop(counts, result), truth) == hops_apart(counts, truth) - 1

  is_left_short = counts[..from].sum() < truth[..from].sum()
  hop = Hop { from, to: if is_left_short { from - 1 } else { from + 1 } }
  proof hop_crosses_one_wall(counts, truth, hop)
  hop
}

spec fn are_comparable(counts: [Int], truth: [Int]) -> Bool {
  counts.size == bin_count and truth.size == bin_count and counts.sum() == truth.sum()
}

spec fn after_hop(counts: [Int], hop: Hop) -> [Int] {
  require counts.size == bin_count

  counts.with_item_at(hop.from, counts[hop.from] - 1).with_item_at(hop.to, counts[hop.to] + 1)
}

spec fn after_hops(counts: [Int], hops: [Hop]) -> [Int] {
  require counts.size == bin_count
  claim result.size == bin_count

  last = hops.last() else return counts
  after_hop(after_hops(counts, hops[..hops.size - 1]), last)
}

// No hop takes a bead from an empty bin.
spec fn are_possible(counts: [Int], hops: [Hop]) -> Bool {
  require counts.size == bin_count

  last = hops.last() else return true
  earlier = hops[..hops.size - 1]
  are_possible(counts, earlier) and after_hops(counts, earlier)[last.from] > 0
}

pub spec fn turns_into(counts: [Int], hops: [Hop], truth: [Int]) -> Bool {
  require counts.size == bin_count

  are_possible(counts, hops) and after_hops(counts, hops) == truth
}

// How many beads have to cross the wall on the left of a bin, one way or the other.
internal spec fn crossings(counts: [Int], truth: [Int], wall: Int) -> Int {
  if not (0 <= wall <= min(counts.size, truth.size)) { return 0 }
  (counts[..wall].sum() - truth[..wall].sum()).abs()
}

// What the fewest hops come to.
internal spec fn hops_apart(counts: [Int], truth: [Int]) -> Int {
  claim result >= 0
  claim if counts == truth { result == 0 }

  range_list(0, bin_count).sum(wall => crossings(counts, truth, wall))
}

proof fn equal_if_none_to_spare(counts: [Int], truth: [Int]) {
  require counts.size == truth.size and counts.sum() >= truth.sum()
  require every bin in 0..counts.size { counts[bin] <= truth[bin] }
  claim counts == truth

  if counts.size > 0 { equal_if_none_to_spare(counts[1..], truth[1..]) }
}

// A hop crosses just one wall, so it changes just one term of `hops_apart`.
proof fn hop_crosses_one_wall(counts: [Int], truth: [Int], hop: Hop) {
  require counts.size == bin_count and truth.size == bin_count

  spec moved = after_hop(counts, hop)
  spec crossed = max(hop.from, hop.to)
  claim moved[..crossed].sum() == counts[..crossed].sum() + hop.from - hop.to
  claim hops_apart(moved, truth) - crossings(moved, truth, crossed)
    == hops_apart(counts, truth) - crossings(counts, truth, crossed)

  sum_differs_at(
    range_list(0, bin_count),
    crossed,
    wall => crossings(moved, truth, wall),
    wall => crossings(counts, truth, wall),
  )
}

// No hop can bring two piles more than one hop closer.
proof fn no_shortcut(counts: [Int], hops: [Hop], truth: [Int]) {
  require counts.size == bin_count and truth.size == bin_count
  claim hops_apart(counts, truth) <= hops.size + hops_apart(after_hops(counts, hops), truth)

  if hops.last() is some(last) {
    earlier = hops[..hops.size - 1]
    no_shortcut(counts, earlier, truth)
    hop_crosses_one_wall(after_hops(counts, earlier), truth, last)
  }
}
