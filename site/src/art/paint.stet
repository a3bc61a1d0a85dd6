// Small helpers for drawing. Shapes are given as SVG path text.
import browser
import math { tau }

// The scene's own units, whatever the size of the canvas.
pub const width = 960.0
pub const height = 540.0

pub data Point { x: F64, y: F64 }

pub fn Point.toward(self, other: Point, share: F64) -> Point {
  Point { x: blend(@x, other.x, share), y: blend(@y, other.y, share) }
}

pub fn blend(from: F64, to: F64, share: F64) -> F64 { from + (to - from) * share }

// Rises smoothly from 0 to 1 as `share` does, and stays level outside that range.
pub fn ease(share: F64) -> F64 {
  t = share.clamp(0.0, 1.0)
  t * t * (3.0 - 2.0 * t)
}

// A number from 0 to 1 that looks random, but is the same in every frame.
pub fn scatter(index: Int, salt: Int) -> F64 {
  ((F64(index) * 12.9898 + F64(salt) * 78.233).sin() * 43758.5453).floor_mod(1.0)
}

pub fn fill(pen: CanvasRenderingContext2D, color: Str, shape: Str) {
  pen.fill_style = color
  pen.fill(Path2D(shape))
}

pub fn stroke(pen: CanvasRenderingContext2D, color: Str, thickness: F64, shape: Str) {
  pen.stroke_style = color
  pen.line_width = thickness
  pen.line_cap = :round
  pen.line_join = :round
  pen.stroke(Path2D(shape))
}

pub fn oval(pen: CanvasRenderingContext2D, color: Str, x: F64, y: F64, across: F64, down: F64) {
  pen.fill_style = color
  pen.begin_path()
  pen.ellipse(x, y, across, down, 0, 0, tau)
  pen.fill()
}

pub fn disc(pen: CanvasRenderingContext2D, color: Str, x: F64, y: F64, radius: F64) {
  oval(pen, color, x, y, radius, radius)
}

// A soft pool of light. `rgb` is three numbers, such as "255 200 120".
pub fn glow(pen: CanvasRenderingContext2D, rgb: Str, strength: F64, at: Point, radius: F64) {
  light = pen.create_radial_gradient(at.x, at.y, 0, at.x, at.y, radius)
  light.add_color_stop(0, "rgb({rgb} / {strength})")
  light.add_color_stop(0.4, "rgb({rgb} / {strength * 0.35})")
  light.add_color_stop(1, "rgb({rgb} / 0)")
  pen.fill_style = light
  pen.fill_rect(at.x - radius, at.y - radius, 2.0 * radius, 2.0 * radius)
}

// Runs `draw` with the origin moved to `at`, and puts the pen back afterward.
pub fn placed(pen: CanvasRenderingContext2D, at: Point, scale: F64, angle: F64, draw: fn()) {
  pen.save()
  pen.translate(at.x, at.y)
  pen.rotate(angle)
  pen.scale(scale, scale)
  draw()
  pen.restore()
}
