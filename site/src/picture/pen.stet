// Short ways to draw the shapes that the pictures are made of.
import browser
import math { tau }
import ../geometry/vector { Vector }

pub type Pen = CanvasRenderingContext2D

pub fn disc(pen: Pen, color: Str, center: Vector, radius: F64) {
  oval(pen, color, center, radius, radius)
}

pub fn oval(pen: Pen, color: Str, center: Vector, across: F64, down: F64, tilt: F64 = 0.0) {
  pen.fill_style = color
  pen.begin_path()
  pen.ellipse(center.x, center.y, across, down, tilt, 0, tau)
  pen.fill()
}

// A rectangle with round corners.
pub fn slab(pen: Pen, color: Str, center: Vector, width: F64, height: F64, corner: F64) {
  pen.fill_style = color
  pen.begin_path()
  pen.round_rect(center.x - width / 2.0, center.y - height / 2.0, width, height, corner)
  pen.fill()
}

pub fn outline(pen: Pen, points: [Vector]) {
  pen.begin_path()
  for point in points { pen.line_to(point.x, point.y) }
}

pub fn shape(pen: Pen, color: Str, corners: [Vector]) {
  pen.fill_style = color
  outline(pen, corners)
  pen.fill()
}

pub fn line(pen: Pen, color: Str, width: F64, points: [Vector]) {
  pen.stroke_style = color
  pen.line_width = width
  pen.line_cap = :round
  pen.line_join = :round
  outline(pen, points)
  pen.stroke()
}

pub fn set_font(pen: Pen, size: F64) { pen.font = "700 {size}px ui-rounded, system-ui, sans-serif" }

pub fn label(pen: Pen, color: Str, words: Str, center: Vector, size: F64) {
  set_font(pen, size)
  pen.fill_style = color
  pen.text_align = :center
  pen.text_baseline = :middle
  pen.fill_text(words, center.x, center.y + 0.5)
}

// Draws something about its own origin, moved and turned into place.
pub fn placed(pen: Pen, origin: Vector, angle: F64, draw: fn()) {
  pen.save()
  pen.translate(origin.x, origin.y)
  pen.rotate(angle)
  draw()
  pen.restore()
}

// A number from 0 to 1 that looks random, but is the same in every frame.
pub fn scatter(index: Int, salt: Int) -> F64 {
  ((F64(index) * 12.9898 + F64(salt) * 78.233).sin() * 43758.5453).floor_mod(1.0)
}
