// Paints one whole frame, from the back to the front.
import browser
import ../rules/level { Hour }
import ../rules/sky { Sky }
import ./backdrop { paint_land, paint_sky }
import ./cells { paint_cell }
import ./layout { Layout }
import ./pen { Pen, placed, stroke_path }
import ./plots { paint_plot }

// `seconds` only drives the idle motion, such as the bobbing of clouds.
pub data Scene { hour: Hour, sky: Sky, seconds: F64 }

pub fn paint(pen: Pen, layout: Layout, scene: Scene) {
  paint_sky(pen, layout, scene.hour, scene.seconds)
  paint_land(pen, layout, scene.hour)
  for layer in 0..layout.layers { paint_layer(pen, layout, scene, layer) }

  for x, column in scene.sky.columns {
    placed(pen, layout.x(F64(x)), layout.ground(), layout.scale(), () => {
      paint_plot(pen, column.plot, F64(column.landed), scene.seconds + F64(x))
    })
  }
}

fn paint_layer(pen: Pen, layout: Layout, scene: Scene, layer: Size) {
  top = layout.y(F64(layer) - 0.5)
  pen.begin_path()
  pen.round_rect(
    layout.left,
    top + 2.0,
    layout.board_width(),
    layout.cell_height - 4.0,
    20.0 * layout.scale(),
  )
  pen.fill_style = "rgb(84 36 72 / 0.11)"
  pen.fill()
  stroke_path(pen, "rgb(255 240 220 / 0.26)", 1.0)
  for x, column in scene.sky.columns {
    placed(pen, layout.x(F64(x)), layout.y(F64(layer)), layout.scale(), () => {
      paint_cell(pen, layout, column.air[layer], scene.seconds + F64(layer) * 2.0)
    })
  }
}
