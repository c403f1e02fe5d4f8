// The cabinet itself, with its lamps, its hopper and the doors that hide the pegs.
import browser
import math { tau }
import ./brush { Pen, brass, night }
import ./geometry { Area, Point, bins, cabinet, pegs, slot }

pub fn paint_frame(pen: Pen) {
  wood = pen.create_linear_gradient(0, 0, 0, cabinet.height)
  wood.add_color_stop(0, "#50301e")
  wood.add_color_stop(1, "#2a170f")
  brush.outline(pen, cabinet, 26.0)
  pen.fill_style = wood
  pen.fill()
  brush.outline(pen, cabinet.grown(-3.0), 23.0)
  brush.stroke(pen, "#d9ab5566", 1.5)
  for opening in [pegs, slot, bins] {
    brush.panel(pen, opening.grown(2.5), brass, 8.0)
    brush.panel(pen, opening, night)
  }
}

// A wave of light runs down the lamps as `chase` grows.
pub fn paint_lamps(pen: Pen, chase: F64) {
  for row in 0..19 {
    brightness = 0.65 + 0.35 * (F64(row) * 0.9 - chase).sin()
    for x in [17.5, cabinet.width - 17.5] {
      at = Point { x, y: 42.0 + 41.0 * F64(row) }
      brush.glow(pen, at, 15.0, "255 200 110", 0.5 * brightness)
      brush.disc(pen, at, 4.0, "rgb(255 238 190 / {brightness.to_fixed(3)})")
    }
  }
}

pub fn paint_hopper(pen: Pen, beads_left: Int) {
  middle = cabinet.middle().x
  pen.begin_path()
  pen.move_to(middle - 280.0, 18)
  pen.line_to(middle + 280.0, 18)
  for (x, y) in [
    (24.0, 80.0), (9.0, 80.0), (9.0, 88.0), (-9.0, 88.0), (-9.0, 80.0), (-24.0, 80.0),
  ] {
    pen.line_to(middle + x, y)
  }

  pen.close_path()
  pen.fill_style = night
  pen.fill()
  brush.stroke(pen, brass, 2.0)
  for at in hopper_places[..beads_left] { brush.bead(pen, at, 5.4, :amber) }
}

const hopper_places = fill_hopper()

// Each row fills from its ends inward, so the hopper drains from the middle as a real one does.
fn fill_hopper() -> List<Point> {
  var places = List<Point>()
  for row, pairs in [2, 6, 10, 14, 18] {
    for pair in reverse 0..pairs {
      for side in [-1.0, 1.0] {
        x = cabinet.middle().x + side * 11.2 * (F64(pair) + 0.5)
        places.push(Point { x, y: 72.5 - 10.9 * F64(row) })
      }
    }
  }

  places
}

// The doors slide apart as `opened` goes from 0 to 1.
pub fn paint_doors(pen: Pen, opened: F64) {
  if opened >= 1.0 { return }
  half = pegs.width / 2.0
  for (left, direction) in [(pegs.left, -1.0), (pegs.left + half, 1.0)] {
    brush.clipped(pen, pegs, () => {
      pen.translate(direction * opened * half, 0)
      brush.clipped(pen, Area { ..pegs, left, width: half }, () => paint_sunburst(pen))
    })
  }
}

fn paint_sunburst(pen: Pen) {
  center = pegs.middle()
  brush.panel(pen, pegs, "#11434b")
  pen.begin_path()
  for ray in 0..20 {
    pen.move_to(center.x, center.y)
    pen.arc(center.x, center.y, 360, tau * (F64(ray) - 0.25) / 20.0, tau * (F64(ray) + 0.25) / 20.0)
  }

  pen.fill_style = "#175760"
  pen.fill()
  brush.glow(pen, center, 250.0, "110 220 200", 0.25)
  brush.outline(pen, pegs.grown(-12.0))
  brush.stroke(pen, "#d9ab5588", 1.5)
  brush.line(pen, Point { ..center, y: pegs.top }, Point { ..center, y: pegs.bottom() }, night, 2.0)
  brush.disc(pen, center, 78.0, "#0d2a30")
  brush.ring(pen, center, 78.0, brass, 3.0)
  brush.ring(pen, center, 70.0, "#d9ab5588", 1.0)
}

// The medallion on the doors counts the beads down, asks the question, and counts the hops up.
pub fn paint_counter(pen: Pen, count: Int, label: Str) {
  center = pegs.middle()
  brush.lettering(pen, "{count}", Point { ..center, y: center.y - 10.0 }, 56, brass)
  brush.lettering(pen, label, Point { ..center, y: center.y + 36.0 }, 22, brass)
}

pub fn paint_question(pen: Pen) {
  center = pegs.middle()
  brush.lettering(pen, "?", Point { x: center.x - 3.0, y: center.y + 4.0 }, 100, brass)
}
