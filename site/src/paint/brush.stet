// The colors and small shapes that the rest of the picture is made from.
import browser
import math { tau }
import ./geometry { Area, Point }

pub type Pen = CanvasRenderingContext2D

pub const brass = "#d9ab55"
pub const chalk = "#fff6e6"
pub const night = "#0b1519"

pub table Glass | body: Str | shade: Str {
  amber         | "#ffc247" | "#b9741a"
  coral         | "#ff7a6b" | "#b23f3c"
  sky           | "#6fd8ff" | "#2b84b3"
}

pub fn disc(pen: Pen, at: Point, radius: F64, color: Str) {
  pen.fill_style = color
  pen.begin_path()
  pen.arc(at.x, at.y, radius, 0, tau)
  pen.fill()
}

pub fn ring(pen: Pen, at: Point, radius: F64, color: Str, width: F64 = 1.5) {
  pen.begin_path()
  pen.arc(at.x, at.y, radius, 0, tau)
  stroke(pen, color, width)
}

pub fn line(pen: Pen, from: Point, to: Point, color: Str, width: F64) {
  pen.begin_path()
  pen.move_to(from.x, from.y)
  pen.line_to(to.x, to.y)
  stroke(pen, color, width)
}

pub fn stroke(pen: Pen, color: Str, width: F64) {
  pen.stroke_style = color
  pen.line_width = width
  pen.line_cap = :round
  pen.line_join = :round
  pen.stroke()
}

pub fn outline(pen: Pen, area: Area, radius: F64 = 6.0) {
  pen.begin_path()
  pen.round_rect(area.left, area.top, area.width, area.height, radius)
}

pub fn panel(pen: Pen, area: Area, color: Str, radius: F64 = 6.0) {
  outline(pen, area, radius)
  pen.fill_style = color
  pen.fill()
}

pub fn bead(pen: Pen, at: Point, radius: F64, glass: Glass) {
  disc(pen, at, radius, glass.shade)
  disc(pen, Point { x: at.x - 0.1 * radius, y: at.y - 0.12 * radius }, 0.82 * radius, glass.body)
  disc(pen, Point { x: at.x - 0.38 * radius, y: at.y - 0.42 * radius }, 0.2 * radius, "#fffd")
}

// The color is its red, green and blue, as in "255 200 80".
pub fn glow(pen: Pen, at: Point, radius: F64, color: Str, strength: F64) {
  light = pen.create_radial_gradient(at.x, at.y, 0, at.x, at.y, radius)
  light.add_color_stop(0, "rgb({color} / {strength.to_fixed(3)})")
  light.add_color_stop(1, "rgb({color} / 0)")
  pen.fill_style = light
  pen.fill_rect(at.x - radius, at.y - radius, 2.0 * radius, 2.0 * radius)
}

pub fn lettering(pen: Pen, text: Str, at: Point, size: Int, color: Str) {
  write(pen, text, at, "italic {size}px Georgia, 'Times New Roman', serif", color)
}

pub fn plain_text(pen: Pen, text: Str, at: Point, size: Int, color: Str) {
  write(pen, text, at, "600 {size}px system-ui, sans-serif", color)
}

fn write(pen: Pen, text: Str, at: Point, font: Str, color: Str) {
  pen.font = font
  pen.text_align = :center
  pen.text_baseline = :middle
  pen.fill_style = color
  pen.fill_text(text, at.x, at.y)
}

pub fn clipped(pen: Pen, area: Area, paint: fn()) {
  pen.save()
  outline(pen, area)
  pen.clip()
  paint()
  pen.restore()
}

pub fn faded(pen: Pen, opacity: F64, paint: fn()) {
  if opacity <= 0.0 { return }
  pen.save()
  pen.global_alpha = pen.global_alpha * opacity
  paint()
  pen.restore()
}
