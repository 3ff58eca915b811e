// Small strokes that all the painting shares.
import browser
import math { tau }
import ./layout { Point }

pub type Pen = CanvasRenderingContext2D

// Gives the canvas a pixel for each of the screen's, and scales the pen so that it's `width`
// across.
pub fn fit(pen: Pen, width: F64, height: F64) {
  canvas = pen.canvas
  across = (F64(canvas.client_width) * window.device_pixel_ratio).round().to_int_clamped(1, 2400)
  scale = F64(across) / width
  down = (height * scale).round().to_int_clamped(1, 2400)
  if canvas.width != across { canvas.width = across }
  if canvas.height != down { canvas.height = down }
  pen.set_transform(scale, 0, 0, scale, 0, 0)
  pen.line_cap = :round
  pen.line_join = :round
}

pub fn disc(pen: Pen, at: Point, radius: F64, color: Str) {
  pen.fill_style = color
  pen.begin_path()
  pen.arc(at.x, at.y, radius, 0, tau)
  pen.fill()
}

pub fn ring(pen: Pen, at: Point, radius: F64, thickness: F64, color: Str) {
  pen.stroke_style = color
  pen.line_width = thickness
  pen.begin_path()
  pen.arc(at.x, at.y, radius, 0, tau)
  pen.stroke()
}

pub fn line(pen: Pen, points: [Point], thickness: F64, color: Str) {
  pen.stroke_style = color
  pen.line_width = thickness
  outline(pen, points)
  pen.stroke()
}

pub fn shape(pen: Pen, points: [Point], color: Str) {
  pen.fill_style = color
  outline(pen, points)
  pen.fill()
}

fn outline(pen: Pen, points: [Point]) {
  pen.begin_path()
  for point in points { pen.line_to(point.x, point.y) }
}

// A number from 0 up to 1 that looks random, but is the same in every frame.
pub fn scatter(item: Int, quality: Int) -> F64 {
  fraction((F64(item) * 127.1 + F64(quality) * 311.7).sin() * 43758.5453)
}

pub fn fraction(number: F64) -> F64 { number - number.floor() }

// A few words in a capsule, centered on a point. They're larger where the picture is scaled far
// down.
pub fn tag(pen: Pen, words: Str, at: Point, color: Str, background: Str) {
  size = if pen.canvas.client_width < 500 { 23.0 } else { 15.0 }
  pen.font = font(size)
  half = pen.measure_text(words).width / 2.0
  line(pen, [at.plus(-half, 0.0), at.plus(half, 0.0)], size + 7.0, background)
  lettering(pen, words, at.plus(0.0, 1.0), size, color)
}

pub fn lettering(
  pen: Pen,
  words: Str,
  at: Point,
  size: F64,
  color: Str,
  align: CanvasTextAlign = :center,
) {
  pen.font = font(size)
  pen.text_align = align
  pen.text_baseline = :middle
  pen.fill_style = color
  pen.fill_text(words, at.x, at.y)
}

fn font(size: F64) -> Text { "bold {size}px Helvetica, Arial, sans-serif" }
