// The velvet curtain in front of the bins.
import browser
import ../rules/pile { bin_count }
import ./brush { Pen, brass }
import ./geometry { bin_width, bins }

// The curtain rises as `lifted` goes from 0 to 1. It has one fold for each bin, which gives the
// player something to line a sketch up with.
pub fn paint(pen: Pen, lifted: F64) {
  if lifted >= 1.0 { return }
  brush.clipped(pen, bins, () => {
    for fold in 0..bin_count {
      left = bins.left + bin_width * F64(fold)
      paint_fold(pen, left, hem_at(left, lifted), hem_at(left + bin_width, lifted))
    }

    brush.faded(pen, 1.0 - lifted, () => paint_shadow(pen))
  })
}

// The cord pulls at the middle, so the outer folds trail behind.
fn hem_at(x: F64, lifted: F64) -> F64 {
  lag = 480.0 * ((x - bins.middle().x) / bins.width).powi(2)
  bins.bottom() - max(0.0, lifted * (bins.height + 120.0) - lag)
}

fn paint_fold(pen: Pen, left: F64, left_hem: F64, right_hem: F64) {
  pen.save()
  pen.transform(1, (right_hem - left_hem) / bin_width, 0, 1, left, left_hem)
  velvet = pen.create_linear_gradient(0, 0, bin_width, 0)
  velvet.add_color_stop(0, "#590d1e")
  velvet.add_color_stop(0.45, "#961c32")
  velvet.add_color_stop(1, "#590d1e")
  pen.fill_style = velvet

  // The folds overlap, or a hairline between them would show what's behind.
  pen.fill_rect(-1, -bins.height, bin_width + 2.0, bins.height)
  pen.fill_style = brass
  pen.fill_rect(-1, -9, bin_width + 2.0, 1.5)
  for thread in 0..9 { pen.fill_rect(4 * thread, -8, 1.5, 8) }

  pen.restore()
}

fn paint_shadow(pen: Pen) {
  shadow = pen.create_linear_gradient(0, bins.top, 0, bins.top + 110.0)
  shadow.add_color_stop(0, "#0009")
  shadow.add_color_stop(1, "#0000")
  pen.fill_style = shadow
  pen.fill_rect(bins.left, bins.top, bins.width, 110)
}
