// Paints one whole frame, from the back to the front.
import browser
import ../rules/column { Drop }
import ../rules/level { Hour }
import ../rules/sky { Sky }
import ../turn { Change, Turn }
import ./backdrop { paint_land, paint_rainbow, paint_sky }
import ./cells { paint_change }
import ./layout { Layout }
import ./pen { Pen, placed, stroke_path }
import ./plots { paint_plot }
import ./rain { paint_forecast, paint_rain }

pub data Scene {
  hour: Hour,
  sky: Sky,
  // The move that's playing out, if any, and how many seconds it has run for.
  turn: Turn?,
  turn_time: F64,
  // The drops that would fall in each column, if the layer that's held were moved.
  forecast: List<List<Drop>>,
  // How far each layer is drawn to the right of its place, in cells.
  shifts: List<F64>,
  // How much of the rainbow shows, from 0 to 1.
  rainbow: F64,
  // This drives the idle motion, such as the bobbing of clouds.
  seconds: F64,
}

fn Scene.cell(self, column: Size, layer: Size) -> Change {
  if @turn is some(turn) { return turn.cell_at(column, layer, @turn_time) }
  cell = @sky.columns[column].air[layer]
  Change { was: cell, now: cell }
}

fn Scene.landed(self, column: Size) -> F64 {
  if @turn is some(turn) {
    turn.landed_at(column, @turn_time)
  } else {
    F64(@sky.columns[column].landed)
  }
}

pub fn paint(pen: Pen, layout: Layout, scene: Scene) {
  paint_sky(pen, layout, scene.hour, scene.seconds)
  if scene.rainbow > 0.0 { paint_rainbow(pen, layout, scene.rainbow) }
  paint_land(pen, layout, scene.hour)
  for layer in 0..layout.layers { paint_layer(pen, layout, scene, layer) }

  for x, column in scene.sky.columns {
    placed(pen, layout.x(F64(x)), layout.ground(), layout.scale(), () => {
      paint_plot(pen, column.plot, scene.landed(x), scene.seconds + F64(x))
    })
  }

  if scene.turn is some(turn) { paint_rain(pen, layout, turn, scene.turn_time) }
  for x, drops in scene.forecast {
    for drop in drops {
      paint_forecast(pen, layout, x, drop, scene.sky.columns[x].plot)
    }
  }
}

fn paint_layer(pen: Pen, layout: Layout, scene: Scene, layer: Size) {
  pen.save()
  trace_layer(pen, layout, layer)
  pen.fill_style = "rgb(84 36 72 / 0.11)"
  pen.fill()
  stroke_path(pen, "rgb(255 240 220 / 0.26)", 1.0)
  pen.clip()

  // The sky wraps round, so a layer that's on the move shows a part of each end at the other.
  for place in -1..=layout.columns {
    change = scene.cell(place.floor_mod(layout.columns), layer)
    x = layout.x(F64(place) + scene.shifts[layer])
    placed(pen, x, layout.y(F64(layer)), layout.scale(), () => {
      paint_change(
        pen,
        change,
        layout.cell_height / layout.scale(),
        scene.seconds + F64(layer) * 2.0,
      )
    })
  }

  pen.restore()
}

fn trace_layer(pen: Pen, layout: Layout, layer: Size) {
  top = layout.y(F64(layer) - 0.5) + 2.0
  pen.begin_path()
  pen.round_rect(
    layout.left,
    top,
    layout.board_width(),
    layout.cell_height - 4.0,
    20.0 * layout.scale(),
  )
}
