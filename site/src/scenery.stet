// The canvas, which lies behind the whole page and is painted afresh whenever its picture changes.
import browser
import page
import ./animation
import ./hand
import ./paint/layout { Layout }
import ./paint/picture { Scene, paint }
import ./paint/pen { ease_out }
import ./play
import ./turn { slide_time }

// All that decides what's on the canvas.
data Frame { layout: Layout, sharpness: F64, scene: Scene }

// A browser may drop a canvas to save memory, and gives it back blank.
var is_wiped = false

pub view Scenery() {
  <canvas id="scenery" aria-hidden="true" on.mount={await keep_painting(element)}></canvas>
}

fn keep_painting(canvas: HTMLCanvasElement) {
  pen = canvas.get_context("2d") else return
  canvas.on_contextrestored(_ => @is_wiped = true)
  var painted: Frame? = none
  loop {
    milliseconds = await Window.next_frame()
    layout = measure() else continue
    sharpness = min(window.device_pixel_ratio, 2.0)
    frame = Frame { layout, sharpness, scene: current_scene(milliseconds) }
    if painted == frame and not @is_wiped { continue }
    resize(canvas, layout.width * sharpness, layout.height * sharpness)
    pen.set_transform(sharpness, 0, 0, sharpness, 0, 0)
    paint(pen, layout, frame.scene)
    painted = frame
    @is_wiped = false
  }
}

// A time is left at 0 where it would change nothing, so that a still picture's scenes are equal.
fn current_scene(milliseconds: F64) -> Scene {
  is_still = Window.matches_media("(prefers-reduced-motion: reduce)")
  turn_time = seconds_since(animation.turn_began)
  Scene {
    hour: play.level.hour,
    sky: play.game.sky,
    turn: animation.turn,
    turn_time: if animation.turn is none { 0.0 } else { turn_time },
    forecast: hand.forecast,
    shifts: List.filled_by(play.game.sky.layers, layer => shift_of(layer)),
    rainbow: if play.game.outcome() == :watered { ease_out((turn_time - 1.0) / 1.6) } else { 0.0 },
    seconds: if is_still { 0.0 } else { milliseconds / 1000.0 },
  }
}

fn shift_of(layer: Size) -> F64 {
  if hand.grip is some(grip) and grip.layer == layer { return grip.shift }
  glide = animation.glide else return 0.0
  if glide.layer != layer { return 0.0 }
  glide.from * (1.0 - ease_out(seconds_since(glide.began) / slide_time))
}

fn seconds_since(start: MonotonicTime) -> F64 { F64((Clock.monotonic() - start).ms()) / 1000.0 }

// Returns none if the board has no room to be drawn in.
fn measure() -> Layout? {
  whole = try page.rect("#scenery")
  air = try page.rect("#air")
  if air.width < 1.0 or air.height < 1.0 { return none }
  (columns, layers) = (play.game.sky.columns.size, play.game.sky.layers)
  Layout {
    width: whole.width,
    height: whole.height,
    left: air.x - whole.x,
    top: air.y - whole.y,
    cell_width: air.width / F64(columns),
    cell_height: air.height / F64(layers),
    columns,
    layers,
  }
}

// Setting a canvas's size is slow even if it's the same, so this does it only for a change.
fn resize(canvas: HTMLCanvasElement, width: F64, height: F64) {
  (across, down) = (width.ceil().to_int_clamped(1, 16384), height.ceil().to_int_clamped(1, 16384))
  if canvas.width != across { canvas.width = across }
  if canvas.height != down { canvas.height = down }
}
