// Small tools for drawing in silver. A tone runs from 0, which is black, to 1, which is white.
import browser
import math { tau }

pub type Pen = CanvasRenderingContext2D

const typeface =
  "'Iowan Old Style', 'Palatino Linotype', Palatino, Georgia, 'Liberation Serif', serif"

pub fn silver(tone: F64, alpha: F64 = 1.0) -> Text {
  level = (tone * 250.0).to_int_clamped(0, 250)
  "rgb({level} {level + 1} {level + 4} / {(alpha * 100.0).to_int_clamped(0, 100)}%)"
}

// A number from 0 to 1 that looks random, but is the same in every frame. It lets scenery be
// drawn afresh each time, with nothing kept.
pub fn scatter(index: Int, salt: Int) -> F64 {
  ((F64(index % 4093) * 12.9898 + F64(salt) * 78.233).sin() * 43758.5453).floor_mod(1.0)
}

pub fn mix(from: F64, to: F64, part: F64) -> F64 { from + (to - from) * part }

// Goes gently from 0 to 1, and stays at either end outside that range.
pub fn ease(part: F64) -> F64 {
  within = part.clamp(0.0, 1.0)
  within * within * (3.0 - 2.0 * within)
}

// Whether the browser has taken this pen's canvas away for a while, as when it resets its graphics.
// Some browsers can't be asked.
pub fn is_lost(pen: Pen) -> Bool {
  pen.is_context_lost() catch _ { false }
}

// Every pen is primed before it paints. Its round ends aren't only a style: they're how `is_wiped`
// knows that it hasn't been reset, so no other code should set a `line_cap`.
pub fn prime(pen: Pen) {
  pen.line_cap = :round
  pen.line_join = :round
}

// Whether what this pen painted is gone. Losing a canvas wipes it and resets its pen, which undoes
// `prime`.
pub fn is_wiped(pen: Pen) -> Bool { pen.line_cap != :round }

// Draws with the origin at this point, and then puts the pen back as it was.
pub fn at(pen: Pen, x: F64, y: F64, draw: fn()) {
  pen.save()
  pen.translate(x, y)
  draw()
  pen.restore()
}

pub fn fill(pen: Pen, color: Str, trace_shape: fn()) {
  pen.begin_path()
  trace_shape()
  pen.fill_style = color
  pen.fill()
}

pub fn stroke(pen: Pen, color: Str, width: F64, trace_shape: fn()) {
  pen.begin_path()
  trace_shape()
  pen.stroke_style = color
  pen.line_width = width
  pen.stroke()
}

// These two only add to the path, for `fill` or `stroke` to paint.
pub fn line(pen: Pen, x: F64, y: F64, to_x: F64, to_y: F64) {
  pen.move_to(x, y)
  pen.line_to(to_x, to_y)
}

pub fn oval(pen: Pen, x: F64, y: F64, across: F64, down: F64) {
  pen.move_to(x + across, y)
  pen.ellipse(x, y, across, down, 0, 0, tau)
}

// Fills a band across the picture, with evenly spaced colors from its top to its bottom.
pub fn wash(pen: Pen, width: F64, top: F64, bottom: F64, colors: [Text]) {
  gradient = pen.create_linear_gradient(0, top, 0, bottom)
  for i, color in colors {
    gradient.add_color_stop(F64(i) / F64(colors.size - 1), color)
  }

  pen.fill_style = gradient
  pen.fill_rect(0, top, width, bottom - top)
}

pub fn glow(pen: Pen, x: F64, y: F64, radius: F64, strength: F64) {
  gradient = pen.create_radial_gradient(x, y, 0, x, y, radius)
  gradient.add_color_stop(0, silver(1.0, alpha: strength))
  gradient.add_color_stop(0.4, silver(1.0, alpha: strength * 0.35))
  gradient.add_color_stop(1, silver(1.0, alpha: 0.0))
  pen.fill_style = gradient
  pen.fill_rect(x - radius, y - radius, 2.0 * radius, 2.0 * radius)
}

// Draws something, and then its mirror image about x = 0.
pub fn mirrored(pen: Pen, draw: fn()) {
  for _ in 0..2 {
    draw()
    pen.scale(-1, 1)
  }
}

// Writes words centered on a point.
pub fn write(pen: Pen, words: Str, x: F64, y: F64, size: Int, color: Str) {
  pen.font = "bold {size}px {typeface}"
  pen.text_align = :center
  pen.text_baseline = :middle
  pen.fill_style = color
  pen.fill_text(words, x, y)
}
