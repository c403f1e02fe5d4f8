// What shows in the slot between the pegs and the bins.
import browser
import math { pi }
import ../rules/round { Flash }
import ./brush { Pen }
import ./geometry { Point, bin_x, slot }

// The bead lingers in the middle of the slot, where its light is brightest.
pub fn paint_flash(pen: Pen, flash: Flash) {
  swing = 2.0 * flash.progress - 1.0
  at = Point { x: bin_x(flash.bin), y: slot.middle().y + 8.0 * swing + 26.0 * swing.powi(5) }
  brush.clipped(pen, slot, () => {
    brush.glow(pen, at, 56.0, "255 190 70", 0.6 * (pi * flash.progress).sin())
    brush.line(pen, Point { ..at, y: at.y - 30.0 }, at, "#ffc24740", 12.0)
    brush.bead(pen, at, 11.0, :amber)
  })
}

pub fn paint_caption(pen: Pen, text: Str) {
  brush.lettering(pen, text, slot.middle(), 25, "#ffd98a")
}
