// The ways that a board's ramps can be laid out. A rigging only makes a shape likely, so whatever
// is said about a heap has to come from the beads that really fell.
import random { Rng }
import ./pegboard { Ramp }
import ./pile { Bin, bin_count }

const middle = bin_count / 2

pub table Rigging | title: Str      | description: Str {
  slide           | "The Slide"     | "One ramp moved the stream aside, and the pegs did the rest."
  staircase       | "The Staircase" | "Ramps held one side in, and passed beads out along the other."
  funnel          | "The Funnel"    | "A funnel gathered the beads back together halfway down."
  roof            | "The Roof"      | "A roof among the pegs sent the beads two ways."
  chute           | "The Chute"     | "A long chute lay in wait for beads at the edge of the stream."
}

pub fn Rigging.ramps(self, edit rng: Rng) -> List<Ramp> {
  ramps = match self {
    :slide => slide_to(rng.between(5, 7))
    :staircase => staircase(rng.between(2, 4))
    :funnel => funnel(rng.between(3, 8))
    :roof => roof(rng.between(7, 8), rng.between(3, 4), rng.between(3, 5))
    :chute => chute(rng.between(4, 6), rng.between(13, 15))
  }

  if rng.chance(0.5) { ramps.map(ramp => ramp.mirrored()) } else { ramps }
}

fn slide_to(peak: Bin) -> List<Ramp> { [Ramp { row: 1, from: middle + 1, to: peak }] }

fn staircase(peak: Bin) -> List<Ramp> {
  slide_to(peak) + [
    Ramp { row: 3, from: peak, to: peak + 3 },
    Ramp { row: 7, from: peak + 3, to: peak + 6 },
    Ramp { row: 11, from: peak + 6, to: peak + 9 },
    Ramp { row: 13, from: 0, to: peak },
  ]
}

fn funnel(peak: Bin) -> List<Ramp> {
  [Ramp { row: 9, from: 1, to: peak }, Ramp { row: 9, from: middle + 5, to: peak }]
}

// With the stream a bin away from the ridge, about a quarter of the beads go the other way.
fn roof(ridge: Bin, left_reach: Int, right_reach: Int) -> List<Ramp> {
  [
    Ramp { row: 9, from: ridge, to: ridge - left_reach },
    Ramp { row: 9, from: ridge, to: ridge + right_reach },
  ]
}

fn chute(peak: Bin, outlet: Bin) -> List<Ramp> {
  slide_to(peak) + [Ramp { row: 9, from: peak + 2, to: outlet }]
}
