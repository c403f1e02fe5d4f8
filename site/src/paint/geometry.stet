// Where the parts of the cabinet are, in the canvas's own units.
import ../rules/pile { bin_count }
import ../rules/sketch { Mark, full_height }

pub data Point { x: F64, y: F64 }
pub data Area { left: F64, top: F64, width: F64, height: F64 }

pub fn Point.toward(self, other: Point, share: F64) -> Point {
  Point { x: blend(@x, other.x, share), y: blend(@y, other.y, share) }
}

pub fn Area.right(self) -> F64 { @left + @width }
pub fn Area.bottom(self) -> F64 { @top + @height }
pub fn Area.middle(self) -> Point { Point { x: @left + @width / 2.0, y: @top + @height / 2.0 } }

pub fn Area.grown(self, margin: F64) -> Area {
  Area {
    left: @left - margin,
    top: @top - margin,
    width: @width + 2.0 * margin,
    height: @height + 2.0 * margin,
  }
}

pub const bin_width = 36.0
pub const bead_radius = 8.0

pub const cabinet = Area { left: 0.0, top: 0.0, width: 680.0, height: 880.0 }
pub const pegs = opening(90.0, 286.0)
pub const slot = opening(390.0, 46.0)
pub const bins = opening(450.0, 340.0)

fn opening(top: F64, height: F64) -> Area {
  Area { left: 34.0, top, width: bin_width * F64(bin_count), height }
}

pub fn bin_x(bin: Int) -> F64 { bins.left + bin_width * (F64(bin) + 0.5) }

// Beads stack in a zigzag, so each one adds its radius to the height. They're squeezed together if
// that's the only way for `count` of them to fit in the bin.
pub fn bead_place(bin: Int, level: Int, count: Int) -> Point {
  rise = min(bead_radius, (bins.height - 2.0 * bead_radius) / F64(max(count - 1, 1)))
  offset = if level % 2 == 0 { -7.0 } else { 7.0 }
  Point { x: bin_x(bin) + offset, y: bins.bottom() - bead_radius - rise * F64(level) }
}

pub fn sketch_y(height: Int) -> F64 { bins.bottom() - bins.height * F64(height) / F64(full_height) }

pub fn mark_at(point: Point) -> Mark {
  Mark {
    across: (point.x - bin_x(0)) / bin_width,
    height: (bins.bottom() - point.y) / bins.height * F64(full_height),
  }
}

pub fn blend(from: F64, to: F64, share: F64) -> F64 { from + (to - from) * share }

// Goes from 0 to 1 as `time` goes from `start` to `end`, gently at first and at last.
pub fn ease(time: F64, start: F64, end: F64) -> F64 {
  share = ((time - start) / (end - start)).clamp(0.0, 1.0)
  share * share * (3.0 - 2.0 * share)
}
