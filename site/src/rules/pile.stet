// A pile is a hundred beads in a row of bins. The heap that fell is one, and so is a guess at it.

pub const bead_count = 100
pub const bin_count = 17

pub type Bin = Int where 0 <= it < bin_count

pub type Side = left | right

internal fn side_of(offset: Int) -> Side {
  if offset < 0 { :left } else { :right }
}

// The bins from `start` up to, but not including, `end`.
pub data Stretch { start: Int, end: Int } where 0 <= start <= end <= bin_count

pub type Pile { pub readonly counts: List<Int> }
  claim @counts.size == bin_count
  claim every count in @counts { count >= 0 }
  claim @counts.sum() == bead_count

pub fn Pile.new(take counts: List<Int>) -> Pile {
  proved require counts.size == bin_count and counts.sum() == bead_count
  proved require every count in counts { count >= 0 }

  Pile { counts }
}

// The pile that beads make when they land in these bins.
pub fn Pile.from_landings(landings: [Bin]) -> Pile {
  require landings.size == bead_count
  claim every bin in 0..bin_count {
    result.counts[bin] == landings.count(landing => landing == bin)
  }

  var counts = List.filled(bin_count, 0)
  for landing in landings { counts[landing] += 1 }

  Pile { counts }
}

// Reads a pile that was saved with a byte for each bin, and may have been tampered with since.
pub fn Pile.from_bytes(bytes: [u8]) -> Pile? {
  claim every pile: Pile { (result == pile) == pile.is_saved_as(bytes) }

  counts = bytes.map(byte => Int(byte))
  if counts.size == bin_count and counts.sum() == bead_count { Pile { counts } } else { none }
}

pub fn Pile.to_bytes(self) -> List<u8> {
  claim @is_saved_as(result)

  @counts.map(count => u8(count))
}

pub spec fn Pile.is_saved_as(self, bytes: [u8]) -> Bool { @counts == bytes.map(byte => Int(byte)) }

pub fn Pile.beads_in(self, stretch: Stretch) -> Int {
  claim result == @counts[..stretch.end].sum() - @counts[..stretch.start].sum()

  @counts[stretch.start..stretch.end].sum()
}

internal fn is_mostly_missing(drawn: Int, fell: Int) -> Bool { 3 * drawn < fell }

// Where the pile would balance, in hundredths of a bin from the middle of the first one.
pub fn Pile.center(self) -> Int {
  // With a hundred beads, that's the sum of their bins.
  claim result == @moment(bin_count)
  claim 0 <= result <= bin_count * bead_count
  claim never panics

  var total = 0
  for bin, count in @counts {
    invariant 0 <= total <= bin_count * @counts[..bin].sum()

    total += bin * count
  }

  100 * total / bead_count
}

// How far the average bead is from the center, in hundredths of a bin.
pub fn Pile.spread(self) -> Int {
  claim result == @deviation(@center(), bin_count) / 100
  claim result >= 0
  claim never panics

  center = @center()
  var total = 0
  for bin, count in @counts {
    invariant 0 <= total <= 100 * bin_count * @counts[..bin].sum()
    invariant total == @deviation(center, bin)

    total += (100 * bin - center).abs() * count
  }

  total / bead_count
}

// What the bins before `end` add to the center.
internal spec fn Pile.moment(self, end: Int) -> Int {
  range_list(0, end).sum(bin => bin * (@counts.get(bin) else 0))
}

// How far the beads before `end` are from a point, added up, in hundredths of a bin.
internal spec fn Pile.deviation(self, point: Int, end: Int) -> Int {
  range_list(0, end).sum(bin => (100 * bin - point).abs() * (@counts.get(bin) else 0))
}
