// Beads at rest in the bins, and the counts below them.
import browser
import ../rules/pile { bin_count }
import ./brush { Glass, Pen }
import ./geometry { Point, bead_place, bead_radius, bin_width, bin_x, bins }

pub fn paint_beads(pen: Pen, counts: [Int], glass: Glass) {
  for bin, count in counts {
    for level in 0..count {
      brush.bead(pen, bead_place(bin, level, count), bead_radius, glass)
    }
  }
}

// How far below the bins each row and its label are. The frame has no room for a label beside a
// row, so one is above its counts and the other below.
pub table Row | label: Str        | label_drop: F64 | drop: F64 | glass: Glass {
  drawn       | "beads drawn"     | 15.0            | 35.0      | :sky
  fell        | "beads that fell" | 75.0            | 55.0      | :amber
}

pub fn paint_counts(pen: Pen, counts: [Int], row: Row) {
  color = row.glass.body
  label_at = Point { ..bins.middle(), y: bins.bottom() + row.label_drop }
  brush.plain_text(pen, row.label, label_at, 21, color)
  for bin, count in counts {
    at = Point { x: bin_x(bin), y: bins.bottom() + row.drop }
    brush.plain_text(pen, "{count}", at, 17, if count == 0 { "#ffffff38" } else { color })
  }
}

pub fn paint_dividers(pen: Pen) {
  pen.fill_style = "#d9ab551c"
  for bin in 1..bin_count {
    pen.fill_rect(bin_x(bin) - bin_width / 2.0 - 0.5, bins.top, 1, bins.height)
  }
}

// The stepped outline that these beads would fill, if squeezed as tightly as the heap that it's
// over.
pub fn paint_skyline(pen: Pen, counts: [Int], heap: [Int], glass: Glass) {
  brush.clipped(pen, bins, () => {
    pen.begin_path()
    pen.move_to(bins.left, bins.bottom() + 2.0)
    for bin, count in counts {
      y = if count == 0 {
        bins.bottom() + 2.0
      } else {
        bead_place(bin, count - 1, max(count, heap[bin])).y - bead_radius
      }

      pen.line_to(bin_x(bin) - bin_width / 2.0, y)
      pen.line_to(bin_x(bin) + bin_width / 2.0, y)
    }

    pen.line_to(bins.right(), bins.bottom() + 2.0)
    pen.fill_style = "{glass.body}1f"
    pen.fill()
    brush.stroke(pen, glass.body, 2.0)
  })
}
