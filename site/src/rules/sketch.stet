// The line that the player draws, and the pile of beads that it stands for.
import ./pile { Bin, Pile, bead_count, bin_count }

pub const full_height = 400

pub type Height = Int where 0 <= it <= full_height

// Only the proportions of the heights matter.
pub type Sketch { pub readonly heights: List<Height> }
  claim @heights.size == bin_count

pub fn Sketch.new() -> Sketch { Sketch { heights: List<Height>.filled(bin_count, 0) } }

pub fn Sketch.is_blank(self) -> Bool {
  claim result == (@heights.sum() == 0)

  @heights.all(height => height == 0)
}

pub fn Sketch.set(edit self, bin: Bin, height: Height) { @heights[bin] = height }

// A point on a stroke. `across` is counted in bins, and is a whole number at the middle of each.
pub data Mark { across: F64, height: F64 }

fn Mark.bin(self) -> Bin { @across.round().to_int_clamped(0, bin_count - 1) }

fn rounded(height: F64) -> Height { height.round().to_int_clamped(0, full_height) }

// A bin takes the height at which the stroke last crossed its middle, so a shape comes out the same
// whichever way it's drawn. A stroke that stays in one bin drags that bin up and down.
pub fn Sketch.with_stroke(self, marks: [Mark]) -> Sketch {
  var sketch = self
  for end in [marks.first(), marks.last()] {
    if end is some(mark) { sketch.set(mark.bin(), rounded(mark.height)) }
  }

  if marks.all(mark => mark.bin() == marks[0].bin()) { return sketch }
  for i in 1..marks.size { sketch.trace_line(marks[i - 1], marks[i]) }

  sketch
}

fn Sketch.trace_line(edit self, from: Mark, to: Mark) {
  if from.across == to.across { return }
  for bin in 0..bin_count {
    share = (F64(bin) - from.across) / (to.across - from.across)
    if 0.0 <= share <= 1.0 {
      @set(bin, rounded(from.height + share * (to.height - from.height)))
    }
  }
}

// Shares the beads out in proportion to the heights. What's left over from rounding one bin is
// carried to the next, so no bead is lost and the pile doesn't drift to either side.
pub fn Sketch.to_pile(self) -> Pile? {
  claim (result is none) == @is_blank()

  // Each bin is less than one bead from its exact share, so a bin with no height gets no beads.
  claim if result is some(pile) {
    every bin in 0..bin_count {
      is_fair_share(pile.counts[bin], @heights[bin], @heights.sum())
    }
  }

  if @is_blank() { return none }
  whole: Int = @heights.sum()
  var counts = List<Int>(), carry = whole / 2
  for bin, height in @heights {
    invariant 0 <= carry < whole and counts.size == bin
    invariant counts.sum() * whole + carry == bead_count * @heights[..bin].sum() + whole / 2

    due = bead_count * height + carry
    counts.push(due / whole)
    carry = due % whole
  }

  Pile(counts)
}

spec fn is_fair_share(count: Int, height: Int, whole: Int) -> Bool {
  (count - 1) * whole < bead_count * height < (count + 1) * whole
}
