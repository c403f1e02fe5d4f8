// The player's sketch on the curtain.
import browser
import ../rules/pile { Bin }
import ../rules/round { Round }
import ../rules/sketch { Sketch }
import ./brush { Pen, chalk }
import ./geometry { Area, Point, bin_width, bin_x, bins, blend, ease, sketch_y }
import ./stacks

pub fn paint_drawing(pen: Pen, round: Round, cursor: Bin?, is_calm: Bool) {
  sketch = round.sketch()
  if cursor is some(bin) {
    brush.panel(pen, Area { ..bins, left: bin_x(bin) - bin_width / 2.0, width: bin_width }, "#fff3")
  }

  guess = sketch.to_pile() else {
    paint_invitation(pen, if is_calm { 2.0 } else { round.seconds.floor_mod(3.0) })
    return
  }

  paint_line(pen, sketch)

  // Half of an outline would get all hundred beads, so they wait until the first stroke is over.
  if round.is_on_first_stroke() { return }
  opacity = if round.is_mid_stroke() { 0.45 } else { 1.0 }
  brush.faded(pen, opacity, () => stacks.paint_beads(pen, guess.counts, :sky))
  stacks.paint_counts(pen, guess.counts, :drawn)
}

pub fn paint_line(pen: Pen, sketch: Sketch) {
  ys = sketch.heights.map(height => sketch_y(height))
  brush.clipped(pen, bins, () => {
    pen.begin_path()
    pen.move_to(bins.left, ys[0])
    pen.line_to(bin_x(0), ys[0])
    for bin in 1..ys.size {
      (x, third) = (bin_x(bin), bin_width / 3.0)
      leaving = ys[bin - 1] + slope_at(ys, bin - 1) / 3.0
      arriving = ys[bin] - slope_at(ys, bin) / 3.0
      pen.bezier_curve_to(x - 2.0 * third, leaving, x - third, arriving, x, ys[bin])
    }

    pen.line_to(bins.right(), ys[ys.size - 1])
    brush.stroke(pen, "#fff6e630", 9.0)
    brush.stroke(pen, chalk, 3.0)
  })
}

// These slopes keep the curve from overshooting, so it shows no hump that wasn't drawn.
fn slope_at(ys: [F64], bin: Int) -> F64 {
  if bin == 0 or bin == ys.size - 1 { return 0.0 }
  (before, after) = (ys[bin] - ys[bin - 1], ys[bin + 1] - ys[bin])
  if before * after <= 0.0 { 0.0 } else { 2.0 * before * after / (before + after) }
}

// A piece of chalk shows the gesture. Its even ripple suggests no particular heap.
fn paint_invitation(pen: Pen, seconds: F64) {
  reach = ease(seconds, 0.0, 2.0)
  brush.faded(pen, 1.0 - ease(seconds, 2.5, 3.0), () => {
    for step in 0..=60 {
      if F64(step) / 60.0 <= reach { brush.disc(pen, ripple(F64(step) / 60.0), 2.0, "#fff6e699") }
    }

    brush.disc(pen, ripple(reach), 16.0, "#fff6e633")
    brush.disc(pen, ripple(reach), 7.0, chalk)
  })
}

fn ripple(share: F64) -> Point {
  Point {
    x: blend(bins.left + 50.0, bins.right() - 50.0, share),
    y: bins.middle().y + 14.0 * (25.0 * share).sin(),
  }
}
