// Gardens, haystacks and bare sand. Each stands on the origin, in a space about 114 wide.
import browser
import math { tau }
import ../rules/column { Plot }
import ./pen {
  Pen, ease_out, faded, fill_downward, fill_oval, placed, scatter, stroke_path, trace_drop,
  water_color,
}

const petal_colors: List<Str> = ["#f2477e", "#ffffff", "#a566f0"]

// `landed` has a fraction while the latest drop is soaking in.
pub fn paint_plot(pen: Pen, plot: Plot, landed: F64, seconds: F64) {
  match plot {
    :sand => paint_puddle(pen, landed)
    :hay => paint_hay(pen, ease_out(landed))
    :garden(need) => paint_garden(pen, need, landed, seconds)
  }
}

fn paint_puddle(pen: Pen, landed: F64) {
  if landed <= 0.0 { return }
  radius = min(22.0 * landed.sqrt(), 48.0)
  fill_oval(pen, "rgb(90 50 30 / 0.3)", 0.0, 0.0, radius + 5.0, radius * 0.24 + 2.5)
  fill_oval(pen, "#62b4ea", 0.0, 0.0, radius, radius * 0.24)
}

// Wet hay slumps and darkens.
fn paint_hay(pen: Pen, wetness: F64) {
  height = 64.0 - 20.0 * wetness
  fill_oval(pen, "rgb(70 34 16 / 0.28)", 3.0, 3.0, 47.0, 8.0)
  pen.begin_path()
  pen.move_to(0, -height)
  pen.line_to(2, -height - 11.0)
  stroke_path(pen, "#6b4423", 3.0)

  pen.begin_path()
  pen.move_to(-39, 2)
  pen.bezier_curve_to(-42, -height * 0.55, -18, -height * 0.96, 0, -height)
  pen.bezier_curve_to(18, -height * 0.96, 42, -height * 0.55, 39, 2)
  pen.quadratic_curve_to(0, 10, -39, 2)
  fill_downward(pen, -height, 6.0, ["#ffe274", "#e9a922"])
  pen.fill()
  pen.fill_style = "rgb(66 62 46 / {0.8 * wetness})"
  pen.fill()
  stroke_path(pen, "#96601a", 2.0)

  pen.begin_path()
  for i in 0..20 {
    down = 0.16 + 0.22 * F64(i / 5) + 0.08 * scatter(i, 8)
    x = (F64(i % 5) - 2.4 + scatter(i, 9) * 0.8) * (3.0 + 12.0 * down)
    pen.move_to(x, height * (down - 1.0))
    pen.line_to(x * 1.16, height * (down - 0.87))
  }

  stroke_path(pen, "rgb(140 84 16 / 0.6)", 1.6)
}

// A garden has a plant for each drop that it needs, with a marker under it that the drop fills.
fn paint_garden(pen: Pen, need: Int, landed: F64, seconds: F64) {
  fill_oval(pen, "rgb(70 34 16 / 0.28)", 2.0, 20.0, 56.0, 7.0)
  fill_oval(pen, if landed > 0.0 { "#3f2a1e" } else { "#7a5236" }, 0.0, -4.0, 48.0, 9.0)
  for i in 0..need {
    sway = 2.0 * (seconds * 1.3 + F64(i)).sin()
    placed(pen, plant_x(i, need), -5.0, 1.15, () => {
      paint_plant(pen, ease_out(landed - F64(i)), sway, petal_colors[i])
    })
  }

  pen.begin_path()
  pen.round_rect(-51, -4, 102, 26, 5.0)
  fill_downward(pen, -4.0, 22.0, ["#3f9468", "#2a7050"])
  pen.fill()
  stroke_path(pen, "#1d4f39", 1.5)
  for i in 0..need {
    trace_drop(pen, plant_x(i, need), 12.0, 5.6)
    pen.fill_style = if landed > F64(i) { "#6fd0ff" } else { "#1d4f39" }
    pen.fill()
    stroke_path(pen, "#eafff4", 1.6)
  }
}

fn plant_x(index: Int, need: Int) -> F64 { (F64(index) - F64(need - 1) / 2.0) * 32.0 }

// A thirsty plant hangs its head. As `growth` goes from 0 to 1 it stands up and opens.
fn paint_plant(pen: Pen, growth: F64, sway: F64, petals: Str) {
  green = if growth > 0.0 { "#2f9a48" } else { "#4d6a22" }
  (x, y) = (13.0 * (1.0 - growth) + sway * (0.3 + growth), -26.0 - 26.0 * growth)
  pen.begin_path()
  pen.move_to(0, 0)
  pen.bezier_curve_to(-3, -28, x * 0.7, -52.0 + 12.0 * growth, x, y)
  stroke_path(pen, green, 3.2)

  pen.fill_style = green
  for side in [-1.0, 1.0] {
    pen.begin_path()
    pen.ellipse(side * 7.5, -10.0 - 9.0 * growth, 8.0, 3.4, side * (0.6 - 1.2 * growth), 0, tau)
    pen.fill()
  }

  faded(pen, 1.0 - growth, () => fill_oval(pen, "#b8506a", x, y + 3.0, 4.6, 6.6))
  for petal in 0..6 {
    angle = tau * F64(petal) / 6.0 + growth
    (reach, size) = (9.0 * growth, 6.0 * growth)
    fill_oval(pen, petals, x + reach * angle.cos(), y + reach * angle.sin(), size, size)
  }

  fill_oval(pen, "#ffc933", x, y, 5.0 * growth, 5.0 * growth)
}
