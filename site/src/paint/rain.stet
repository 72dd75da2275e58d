// Drops on their way down, and the puff or the splash that each one ends in.
import browser
import math { pi, tau }
import ../rules/column { Drop, Plot }
import ../turn { Turn, arrival, layers_fallen, slide_time, soak_time }
import ./layout { Layout }
import ./pen {
  Pen, ease_out, faded, fill_downward, fill_oval, placed, stroke_path, trace_drop, water_color,
}

pub fn paint_rain(pen: Pen, layout: Layout, turn: Turn, time: F64) {
  if time < slide_time { return }
  for column, drops in turn.showers {
    for drop in drops { paint_fall(pen, layout, layout.x(F64(column)), drop, time) }
  }
}

fn paint_fall(pen: Pen, layout: Layout, x: F64, drop: Drop, time: F64) {
  (top, bottom) = ends_of(layout, drop)
  progress = min(layers_fallen(time) / F64(drop.to - drop.from), 1.0)
  y = top + (bottom - top) * progress
  after = max(time - arrival(drop), 0.0) / soak_time
  faded(pen, 1.0 - after, () => paint_streaks(pen, x, top, y, layout.scale()))
  placed(pen, x, y, layout.scale(), () => {
    if progress < 1.0 {
      paint_drop(pen, water_color)
    } else if drop.to == layout.layers {
      faded(pen, 1.0 - after * after, () => paint_splash(pen, after))
    } else {
      faded(pen, 1.0 - after, () => paint_puff(pen, ease_out(after)))
    }
  })
}

// A dotted line shows where a drop would fall. It's red if it ends on the hay.
pub fn paint_forecast(pen: Pen, layout: Layout, column: Size, drop: Drop, plot: Plot) {
  (top, bottom) = ends_of(layout, drop)
  (x, scale) = (layout.x(F64(column)), layout.scale())
  color = if drop.to == layout.layers and plot == :hay { "#e02424" } else { water_color }
  pen.begin_path()
  pen.move_to(x, bottom)
  pen.line_to(x, top)
  pen.set_line_dash([0.1, 13.0 * scale])
  stroke_path(pen, "#fff", 8.0 * scale)
  stroke_path(pen, color, 4.5 * scale)
  pen.set_line_dash(List<F64>())
  placed(pen, x, bottom, scale, () => paint_drop(pen, color))
}

// The heights at which a drop leaves its cloud and stops.
fn ends_of(layout: Layout, drop: Drop) -> (F64, F64) {
  top = layout.y(F64(drop.from)) + 32.0 * layout.scale()
  if drop.to < layout.layers { return (top, layout.y(F64(drop.to))) }
  (top, layout.ground() - 22.0 * layout.scale())
}

fn paint_drop(pen: Pen, color: Str) {
  trace_drop(pen, 0.0, 0.0, 9.0)
  pen.fill_style = color
  pen.fill()
  stroke_path(pen, "#fff", 2.2)
}

// The wisps that trail from a cloud whose rain is falling.
fn paint_streaks(pen: Pen, x: F64, top: F64, bottom: F64, scale: F64) {
  fill_downward(pen, top, bottom, ["rgb(255 255 255 / 0.05)", "rgb(235 248 255 / 0.7)"])
  for (across, share) in [(-18.0, 0.5), (-9.0, 0.8), (0.0, 1.0), (9.0, 0.7), (18.0, 0.42)] {
    pen.fill_rect(x + (across - 1.0) * scale, top, 2.0 * scale, (bottom - top) * share)
  }
}

fn paint_puff(pen: Pen, progress: F64) {
  for i in 0..10 {
    angle = tau * F64(i) / 10.0
    (reach, size) = (8.0 + 40.0 * progress, 3.0 + 5.0 * progress)
    fill_oval(pen, "#f0faff", reach * angle.cos(), reach * 0.75 * angle.sin(), size, size)
  }
}

fn paint_splash(pen: Pen, progress: F64) {
  for i in 0..7 {
    angle = pi * (0.14 + 0.12 * F64(i))
    y = 70.0 * progress * progress - 90.0 * progress * angle.sin()
    fill_oval(pen, "#4db4f5", 52.0 * progress * angle.cos(), y, 3.6, 3.6)
  }
}
