// The layer that the player has chosen or is holding, before it becomes a move.
import ./animation
import ./grip { Grip, Holder }
import ./play
import ./rules/column { Drop }
import ./rules/sky { Move }

// The layer that the arrow keys slide. There's none until one of them has been pressed.
pub var chosen_layer: Size? = none

pub var grip: Grip? = none

// Where each column's drops would fall if the layer that's held were moved.
pub live forecast: List<List<Drop>> = @grip?.move().map(move => play.game.forecast(move)) else []

live is_dragging = @grip?.holder is some(:pointer(_))

// The choice starts at the top layer, and stops at either end.
pub fn choose_layer(step: Int) {
  layer = if @chosen_layer is some(current) { current + step } else { 0 }
  before = @chosen_layer
  @chosen_layer = layer.clamp(0, play.game.sky.layers - 1)
  if @chosen_layer != before and not @is_dragging { put_back() }
}

pub fn clear_chosen_layer() { @chosen_layer = none }

pub fn grab(layer: Size, pointer: Int, x: F64) {
  take_hold(Grip { layer, holder: :pointer(pointer), start_x: x })
}

// Holds a layer one cell over, for as long as an arrow key is down.
pub fn peek(move: Move) {
  shift = F64(move.direction.step)
  take_hold(Grip { layer: move.layer, holder: :arrow_key(move.direction), shift })
}

// Only one layer can be held at a time. A key gives way, but a drag ignores keys and other fingers.
fn take_hold(next: Grip) {
  if @is_dragging or play.is_over { return }
  put_back()
  @grip = next
}

pub fn pull(pointer: Int, x: F64, cell_width: F64) {
  if edit @grip is some(held) and held.holder == :pointer(pointer) { held.pull_to(x, cell_width) }
}

pub fn let_go(pointer: Int) {
  held = @grip else return
  if held.holder != :pointer(pointer) { return }
  if held.move() is some(move) { play.slide(move, shift: held.shift) } else { put_back() }
}

pub fn put_back_if_held_by(holder: Holder) {
  if @grip?.holder == holder { put_back() }
}

// Lets go of the layer that's held, without making a move.
pub fn put_back() {
  held = @grip.take() else return
  animation.ease_in(held.layer, held.shift)
}

// The same, but the layer doesn't glide back.
pub fn clear_grip() { @grip = none }

// A button or a key that's let go while another window has the focus may never be reported.
task put_back_on_blur {
  loop {
    await Window.wait_for(["blur"])
    put_back()
  }
}
