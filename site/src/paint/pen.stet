// Small shapes and sums that all the drawings share.
import browser
import math { pi, tau }

pub type Pen = CanvasRenderingContext2D

pub const water_color = "#1673d1"

// Draws with the origin at a point and at a scale, and then puts the pen back as it was.
pub fn placed(pen: Pen, x: F64, y: F64, scale: F64, draw: fn()) {
  pen.save()
  pen.translate(x, y)
  pen.scale(scale, scale)
  draw()
  pen.restore()
}

pub fn faded(pen: Pen, opacity: F64, draw: fn()) {
  if opacity <= 0.0 { return }
  pen.save()
  pen.global_alpha = pen.global_alpha * min(opacity, 1.0)
  draw()
  pen.restore()
}

pub fn fill_oval(pen: Pen, color: Str, x: F64, y: F64, across: F64, down: F64) {
  pen.fill_style = color
  pen.begin_path()
  pen.ellipse(x, y, across, down, 0, 0, tau)
  pen.fill()
}

pub fn stroke_path(pen: Pen, color: Str, width: F64) {
  pen.stroke_style = color
  pen.line_width = width
  pen.line_cap = :round
  pen.line_join = :round
  pen.stroke()
}

// A gradient from the height `top` to `bottom`, with its colors evenly spaced.
pub fn fill_downward(pen: Pen, top: F64, bottom: F64, colors: [Str]) {
  gradient = pen.create_linear_gradient(0, top, 0, bottom)
  for i, color in colors {
    gradient.add_color_stop(F64(i) / F64(colors.size - 1), color)
  }

  pen.fill_style = gradient
}

// The point is the middle of the drop's round end.
pub fn trace_drop(pen: Pen, x: F64, y: F64, radius: F64) {
  pen.begin_path()
  pen.move_to(x, y - radius * 2.0)
  pen.arc(x, y, radius, -pi / 6.0, pi * 7.0 / 6.0)
  pen.close_path()
}

// A number from 0 to 1 that looks random, and is the same in every frame.
pub fn scatter(index: Int, salt: Int) -> F64 {
  ((F64(index) * 12.9898 + F64(salt) * 78.233).sin() * 43758.5453).floor_mod(1.0)
}

// Goes from 0 to 1 as `progress` does, slowing toward the end.
pub fn ease_out(progress: F64) -> F64 { 1.0 - (1.0 - progress.clamp(0.0, 1.0)).powi(3) }
