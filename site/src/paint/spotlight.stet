// Marks the evidence for one finding on the pegboard and the heap.
import browser
import ../rules/board { Board }
import ../rules/dance { Spot }
import ../rules/findings { Topic }
import ../rules/outcome { Outcome }
import ../rules/outskirts { outskirts_of }
import ../rules/pegboard { Fall }
import ../rules/pile { Pile, Stretch, bead_count }
import ../rules/recency { drift, recent_count }
import ./brush { Glass, Pen, night }
import ./geometry { Area, Point, bead_radius, bin_width, bin_x, bins }
import ./unveiling
import ./works

// A mark has a dark rim this wide, which sets it off from beads of its own color.
const rim = 5.0

pub fn paint(pen: Pen, topic: Topic, board: Board, outcome: Outcome) {
  match topic {
    :shape => paint_shape(pen, outcome)
    :outliers => for stretch in outskirts_of(outcome.heap) {
      paint_stretch(pen, stretch, outcome)
      pick_out(
        pen,
        board.falls.filter(fall => stretch.start <= fall.bin < stretch.end),
        board,
        outcome,
      )
    }
    :recency => {
      pick_out(pen, board.falls[bead_count - recent_count..], board, outcome)
      paint_centers(pen, outcome)
      center = outcome.heap.center() + drift(outcome.heap, outcome.recent)
      paint_center(pen, center, 2, "last ten", :coral)
    }
  }
}

fn paint_shape(pen: Pen, outcome: Outcome) {
  match outcome.feedback.shape {
    :missed_hump(_, stretch)
      | :blurred_humps(stretch)
      | :both_humps(stretch)
      | :false_valley(stretch) => paint_stretch(pen, stretch, outcome)
    :exact | :close | :shifted(_) | :different => paint_centers(pen, outcome)
    :too_wide | :too_narrow => {
      paint_spread(pen, outcome.heap, 0, :amber)
      paint_spread(pen, outcome.guess, 1, :sky)
    }
  }
}

// Colors these beads and their trails. They're the last to have reached their bins, so they're on
// top.
fn pick_out(pen: Pen, falls: [Fall], board: Board, outcome: Outcome) {
  works.paint_trails(pen, board.pegboard, falls, "#ff7a6bb0")
  var levels = copy outcome.heap.counts
  for fall in falls {
    levels[fall.bin] -= 1
    at = unveiling.place(outcome, Spot { bin: fall.bin, level: levels[fall.bin] })
    brush.bead(pen, at, bead_radius, :coral)
  }
}

fn paint_stretch(pen: Pen, stretch: Stretch, outcome: Outcome) {
  left = bin_x(stretch.start) - bin_width / 2.0
  band = Area { ..bins, left, width: bin_width * F64(stretch.end - stretch.start) }
  brush.panel(pen, band, "#ff7a6b1a")
  x = band.middle().x.clamp(bins.left + 48.0, bins.right() - 48.0)
  (fell, drawn) = (outcome.heap.beads_in(stretch), outcome.guess.beads_in(stretch))
  brush.lettering(pen, "{fell} fell", Point { x, y: row_y(0) }, 22, Glass.amber.body)
  brush.lettering(pen, "{drawn} drawn", Point { x, y: row_y(1) }, 22, Glass.sky.body)
}

fn paint_centers(pen: Pen, outcome: Outcome) {
  x = x_of(outcome.heap.center())
  brush.line(pen, Point { x, y: row_y(0) }, Point { x, y: row_y(3) }, night, 5.0)
  brush.stroke(pen, "#ffc24766", 1.5)
  paint_center(pen, outcome.heap.center(), 0, "real center", :amber)
  paint_center(pen, outcome.guess.center(), 1, "your center", :sky)
}

fn paint_center(pen: Pen, center: Int, row: Int, label: Str, glass: Glass) {
  (x, y) = (x_of(center), row_y(row))
  pen.begin_path()
  pen.move_to(x - 8.0, y - 7.0)
  pen.line_to(x + 8.0, y - 7.0)
  pen.line_to(x, y + 7.0)
  pen.close_path()
  brush.stroke(pen, night, 2.0 * rim)
  pen.fill_style = glass.body
  pen.fill()
  paint_label(pen, Point { x, y }, 8.0, label, glass)
}

fn paint_spread(pen: Pen, pile: Pile, row: Int, glass: Glass) {
  (x, y, reach) = (x_of(pile.center()), row_y(row), bin_width * F64(pile.spread()) / 100.0)
  pen.begin_path()
  pen.move_to(x - reach, y)
  pen.line_to(x + reach, y)
  for end in [x - reach, x + reach] {
    pen.move_to(end, y - 6.0)
    pen.line_to(end, y + 6.0)
  }

  brush.stroke(pen, night, 3.0 + 2.0 * rim)
  brush.stroke(pen, glass.body, 3.0)
  paint_label(
    pen,
    Point { x, y },
    reach,
    if glass == :sky { "your width" } else { "real width" },
    glass,
  )
}

// A label goes on whichever side of its mark has more room.
fn paint_label(pen: Pen, mark: Point, reach: F64, label: Str, glass: Glass) {
  side = if mark.x < bins.middle().x { 1.0 } else { -1.0 }
  width = 10.0 * F64(label.size)
  at = Point { ..mark, x: mark.x + side * (reach + 6.0 + width / 2.0) }
  backing = Area { left: at.x - width / 2.0, top: at.y - 13.0, width, height: 26.0 }
  brush.panel(pen, backing, "#0b1519cc")
  brush.lettering(pen, label, at, 21, glass.body)
}

fn x_of(hundredths: Int) -> F64 { bin_x(0) + bin_width * F64(hundredths) / 100.0 }
fn row_y(row: Int) -> F64 { bins.top + 24.0 + 28.0 * F64(row) }
