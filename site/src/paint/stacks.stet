// Beads at rest in the bins, and the counts below them.
import browser
import ./brush { Glass, Pen }
import ./geometry { Point, bead_place, bead_radius, bin_x, bins }

pub fn paint_beads(pen: Pen, counts: [Int], glass: Glass) {
  for bin, count in counts {
    for level in 0..count {
      brush.bead(pen, bead_place(bin, level, count), bead_radius, glass)
    }
  }
}

pub fn paint_counts(pen: Pen, counts: [Int], row: Int, glass: Glass) {
  for bin, count in counts {
    at = Point { x: bin_x(bin), y: bins.bottom() + 15.0 + 20.0 * F64(row) }
    brush.figure(pen, count, at, 17, if count == 0 { "#ffffff38" } else { glass.body })
  }
}
