// The few strokes that every drawing is made of.
import browser
import math { tau }
import ./point { Point }

pub type Pen = CanvasRenderingContext2D

// A cleared canvas, whose pen works in CSS pixels however dense the screen is.
pub data Sheet { pen: Pen, width: F64, height: F64 }

pub fn fresh_sheet(canvas: HTMLCanvasElement) -> Sheet? {
  (width, height) = (F64(canvas.client_width), F64(canvas.client_height))
  density = window.device_pixel_ratio
  canvas.width = (width * density).round().to_int_clamped(1, 16384)
  canvas.height = (height * density).round().to_int_clamped(1, 16384)

  pen = try canvas.get_context("2d")
  pen.scale(density, density)
  pen.line_cap = :round
  pen.line_join = :round
  pen.text_align = :center
  pen.text_baseline = :middle
  Sheet { pen, width, height }
}

pub fn oval(pen: Pen, center: Point, radius_x: F64, radius_y: F64, color: Str) {
  pen.fill_style = color
  pen.begin_path()
  pen.ellipse(center.x, center.y, radius_x, radius_y, 0, 0, tau)
  pen.fill()
}

pub fn disc(pen: Pen, center: Point, radius: F64, color: Str) {
  oval(pen, center, radius, radius, color)
}

fn follow(pen: Pen, points: [Point]) {
  pen.begin_path()
  for corner in points { pen.line_to(corner.x, corner.y) }
}

pub fn shape(pen: Pen, corners: [Point], color: Str) {
  follow(pen, corners)
  pen.fill_style = color
  pen.fill()
}

pub fn line(pen: Pen, points: [Point], width: F64, color: Str) {
  follow(pen, points)
  pen.line_width = width
  pen.stroke_style = color
  pen.stroke()
}

pub fn dotted_line(pen: Pen, points: [Point], width: F64, color: Str) {
  pen.set_line_dash([0.1, width * 2.6])
  line(pen, points, width, color)
  pen.set_line_dash(List<F64>())
}

pub fn label(pen: Pen, words: Str, center: Point, size: F64, color: Str) {
  pen.font = "700 {size}px system-ui, sans-serif"
  pen.fill_style = color
  pen.fill_text(words, center.x, center.y + size * 0.06)
}
