// The sky's colors, the sun, the far mesas and the plain. None of it takes part in the game.
import browser
import math { pi }
import ../rules/level { Hour }
import ./layout { Layout }
import ./pen { Pen, faded, fill_downward, fill_oval, scatter }

data Light {
  sky: List<Str>,
  sun_across: F64,
  sun_height: F64,
  far_mesas: Str,
  near_mesas: Str,
  plain: List<Str>,
}

fn light_at(hour: Hour) -> Light {
  match hour {
    :morning => Light {
      sky: ["#39497f", "#7a6c9f", "#d6908f", "#f7b98c", "#fde3ac"],
      sun_across: 0.05,
      sun_height: 0.21,
      far_mesas: "#e5a592",
      near_mesas: "#c9857c",
      plain: ["#e9b783", "#c88553"],
    }
    :afternoon => Light {
      sky: ["#8f3b2a", "#c2613a", "#e28f4b", "#f3bb69", "#fce7a6"],
      sun_across: 0.945,
      sun_height: 0.66,
      far_mesas: "#e6a768",
      near_mesas: "#c97f4b",
      plain: ["#eec07a", "#c98742"],
    }
    :evening => Light {
      sky: ["#14163a", "#2d2559", "#5c3672", "#ad5473", "#f4966a"],
      sun_across: 0.945,
      sun_height: 0.14,
      far_mesas: "#a85470",
      near_mesas: "#733d60",
      plain: ["#d99a78", "#935a4c"],
    }
  }
}

pub fn paint_sky(pen: Pen, layout: Layout, hour: Hour, seconds: F64) {
  light = light_at(hour)
  horizon = layout.horizon()
  fill_downward(pen, 0.0, horizon, light.sky)
  pen.fill_rect(0, 0, layout.width, horizon + 1.0)
  if hour == :evening { paint_stars(pen, layout, seconds) }

  // On a narrow screen the sun would glare through the board, so there it stays on the horizon.
  x = layout.width * light.sun_across
  is_clear = (x - layout.width / 2.0).abs() > layout.board_width() / 2.0 + 40.0 * layout.scale()
  y = if is_clear { horizon * (1.0 - light.sun_height) } else { horizon - 30.0 * layout.scale() }
  paint_sun(pen, x, y, layout.scale())
}

pub fn paint_land(pen: Pen, layout: Layout, hour: Hour) {
  light = light_at(hour)
  horizon = layout.horizon()
  paint_mesas(pen, layout, light.far_mesas, 1, 52.0)
  paint_mesas(pen, layout, light.near_mesas, 2, 24.0)
  fill_downward(pen, horizon, horizon + layout.cell_height, light.plain)
  pen.fill_rect(0, horizon, layout.width, layout.height - horizon)
  for i in 0..70 {
    depth = scatter(i, 4)
    size = (1.0 + 3.5 * depth) * layout.scale()
    y = horizon + (0.04 + depth * 0.85) * layout.cell_height
    fill_oval(pen, "rgb(96 48 24 / 0.16)", scatter(i, 3) * layout.width, y, size * 2.2, size * 0.5)
  }
}

// A rainbow spreads from the left as `progress` goes from 0 to 1.
pub fn paint_rainbow(pen: Pen, layout: Layout, progress: F64) {
  up = (layout.horizon() - layout.top) * 0.94
  across = max(layout.board_width() * 0.56, up * 0.85)
  band = 11.0 * layout.scale()
  pen.line_width = band
  pen.line_cap = :butt
  for i, color in ["#ff5d6c", "#ffa04a", "#ffe66b", "#6fdc8c", "#57b8ff", "#9a7bff"] {
    inset = band * F64(i)
    if inset >= up * 0.5 { break }
    pen.stroke_style = color
    pen.begin_path()
    pen.ellipse(
      layout.width / 2.0,
      layout.horizon(),
      across - inset,
      up - inset,
      0,
      pi,
      pi * (1.0 + progress),
    )
    faded(pen, 0.75, () => pen.stroke())
  }
}

fn paint_sun(pen: Pen, x: F64, y: F64, scale: F64) {
  for radius in [150.0, 104.0, 68.0] {
    fill_oval(pen, "rgb(255 238 190 / 0.13)", x, y, radius * scale, radius * scale)
  }

  fill_oval(pen, "#fff3cf", x, y, 40.0 * scale, 40.0 * scale)
}

fn paint_stars(pen: Pen, layout: Layout, seconds: F64) {
  for i in 0..90 {
    depth = scatter(i, 6)
    twinkle = 0.7 + 0.3 * (seconds * 1.3 + F64(i)).sin()
    size = 0.6 + scatter(i, 7)
    faded(pen, (1.0 - depth) * twinkle * 0.7, () => {
      fill_oval(
        pen,
        "#fff",
        scatter(i, 5) * layout.width,
        depth * layout.horizon() * 0.7,
        size,
        size,
      )
    })
  }
}

// A range of flat-topped hills. They're kept low behind the board, so that they don't distract.
fn paint_mesas(pen: Pen, layout: Layout, color: Str, salt: Int, tallest: F64) {
  base = layout.horizon() + 1.0
  scale = layout.scale()
  pen.fill_style = color
  for i in 0..9 {
    across = (F64(i) + scatter(i, salt)) / 9.0
    x = across * layout.width
    height = tallest * scale * (0.3 + (across - 0.5).abs() * (0.8 + 1.6 * scatter(i, salt + 10)))
    half = (18.0 + 46.0 * scatter(i, salt + 20)) * scale
    pen.begin_path()
    pen.move_to(x - half - height * 1.7, base)
    pen.line_to(x - half - height * 0.2, base - height * 0.52)
    pen.line_to(x - half, base - height)
    pen.line_to(x + half, base - height * 0.97)
    pen.line_to(x + half + height * 0.16, base - height * 0.48)
    pen.line_to(x + half + height * 1.5, base)
    pen.fill()
  }
}
