// Clouds, damp air and cold air. Each is drawn round the origin, in a cell of about 114 by 100.
import browser
import math { pi }
import ../rules/cell { Cell, drops_to_condense }
import ../turn { Change }
import ./pen {
  Pen, ease_out, faded, fill_downward, fill_oval, placed, stroke_path, trace_drop, water_color,
}

// The middle of each band of mist, and half its width.
const mist_bands: List<(F64, F64)> = [
  (5.0, 38.0), (-6.0, 48.0), (7.0, 48.0), (-7.0, 47.0), (4.0, 40.0),
]

// More than this can't be counted on a phone, so a larger cloud shows its number.
const most_drops_drawn = 6

// What a cell was fades away while what it has become swells into its place.
pub fn paint_change(pen: Pen, change: Change, height: F64, seconds: F64) {
  blend = if change.was.is_cloud() and change.now.is_cloud() { 1.0 } else { ease_out(change.blend) }
  faded(pen, 1.0 - blend, () => paint_cell(pen, change.was, height, seconds))
  placed(pen, 0.0, 0.0, 0.6 + 0.4 * blend, () => {
    faded(pen, blend, () => paint_cell(pen, change.now, height, seconds))
  })
}

pub fn paint_cell(pen: Pen, cell: Cell, height: F64, seconds: F64) {
  match cell {
    :dry => fill_oval(pen, "rgb(255 246 230 / 0.6)", 0.0, 0.0, 2.8, 2.8)
    :damp => paint_damp(pen, height, seconds)
    :cold(gathered) => paint_cold(pen, gathered, seconds)
    :cloud(drops) => paint_cloud(pen, drops, seconds)
  }
}

// Damp air is a bank of mist in drifting bands. It fills its cell's height, whatever the cell's
// shape, so that a stack of it reads as one shaft.
fn paint_damp(pen: Pen, height: F64, seconds: F64) {
  down = height / 2.0 - 5.0
  band = down * 2.0 / 5.0
  fill_downward(pen, -down, down, ["rgb(142 216 248 / 0.92)", "rgb(70 162 230 / 0.92)"])
  pen.begin_path()
  for i, (middle, half) in mist_bands {
    x = middle + 2.5 * (seconds * 0.9 + F64(i) * 2.1).sin()
    pen.round_rect(x - half, band * F64(i) - down - 1.0, half * 2.0, band + 2.0, band)
  }

  pen.fill()
  pen.begin_path()
  for i, (middle, half) in mist_bands {
    x = middle * -1.5 + 7.0 * (seconds * 0.6 + F64(i) * 2.6).sin()
    y = band * (F64(i) + 0.5) - down
    pen.move_to(x - half * 0.36, y)
    pen.line_to(x + half * 0.36, y)
  }

  stroke_path(pen, "rgb(255 255 255 / 0.4)", 3.0)
}

fn paint_cloud(pen: Pen, drops: Int, seconds: F64) {
  pen.translate(0, 1.4 * (seconds * 1.1).sin())
  pen.translate(0, 4)
  trace_cloud(pen)
  pen.fill_style = "rgb(44 36 84 / 0.18)"
  pen.fill()
  pen.translate(0, -4)
  trace_cloud(pen)
  fill_downward(pen, -38.0, 32.0, ["#ffffff", "#fbfcff", "#d5def2"])
  pen.fill()

  pen.fill_style = water_color
  if drops > most_drops_drawn { return paint_figure(pen, drops) }
  for i in 0..drops {
    (x, y) = drop_position(i, drops)
    trace_drop(pen, x, y, 5.4)
    pen.fill()
  }
}

fn paint_figure(pen: Pen, drops: Int) {
  pen.font = "bold 54px sans-serif"
  pen.text_align = :center
  pen.fill_text("{drops}", -7, 24)
  trace_drop(pen, 22.0, 16.0, 7.0)
  pen.fill()
}

// A cloud shows each drop that it holds. More than three go in two rows, to be counted at a glance.
fn drop_position(index: Int, drops: Int) -> (F64, F64) {
  upper = if drops > 3 { drops / 2 } else { 0 }
  (place, row_size, y) = if index < upper {
    (index, upper, -2.0)
  } else {
    (index - upper, drops - upper, if upper == 0 { 10.0 } else { 18.0 })
  }

  ((F64(place) - F64(row_size - 1) / 2.0) * 17.0, y)
}

// Cold air is the outline of the cloud that it could become, with a place for each drop it needs.
fn paint_cold(pen: Pen, gathered: Int, seconds: F64) {
  trace_cloud(pen)
  pen.fill_style = "rgb(30 44 104 / 0.34)"
  pen.fill()
  pen.set_line_dash([5.0, 7.0])
  pen.line_dash_offset = seconds * -3.0
  stroke_path(pen, "#d9f4ff", 2.5)
  pen.set_line_dash(List<F64>())

  pen.begin_path()
  for spoke in 0..3 {
    angle = pi * (F64(spoke) / 3.0 + 0.5)
    pen.move_to(-2.0 - 9.0 * angle.cos(), -16.0 - 9.0 * angle.sin())
    pen.line_to(-2.0 + 9.0 * angle.cos(), -16.0 + 9.0 * angle.sin())
  }

  stroke_path(pen, "#d9f4ff", 2.2)
  for i in 0..drops_to_condense {
    trace_drop(pen, (F64(i) - 0.5) * 22.0, 16.0, 6.4)
    pen.fill_style = "#6fd0ff"
    if i < gathered { pen.fill() }
    stroke_path(pen, "#d9f4ff", 1.8)
  }
}

fn trace_cloud(pen: Pen) {
  pen.begin_path()
  pen.move_to(-34, 31)
  pen.bezier_curve_to(-58, 31, -60, -3, -37, -6)
  pen.bezier_curve_to(-40, -18, -33, -24, -24, -23)
  pen.bezier_curve_to(-17, -44, 16, -43, 22, -21)
  pen.bezier_curve_to(33, -24, 43, -15, 40, -3)
  pen.bezier_curve_to(59, 2, 56, 31, 35, 31)
  pen.close_path()
}
