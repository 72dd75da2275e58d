// A layer that's held out of its place, to show what a move would do.
import ./rules/sky { Direction, Move }

// A drag of at least this much of a cell makes a move when it's let go.
const tipping_point = 0.4

pub type Holder = pointer(id: Int) | arrow_key(Direction)

// `shift` is how far the layer has been pulled to the right, in cells. `start_x` is where a pointer
// took hold of it.
pub data Grip { layer: Size, holder: Holder, start_x: F64 = 0.0, shift: F64 = 0.0 }

// A move is one cell, so the layer follows the pointer no further than that.
pub fn Grip.pull_to(edit self, x: F64, cell_width: F64) {
  if cell_width > 0.0 { @shift = ((x - @start_x) / cell_width).clamp(-1.0, 1.0) }
}

// The move that's forecast, which a pointer would make by letting go now.
pub fn Grip.move(self) -> Move? {
  if @shift.abs() < tipping_point { return none }
  Move { layer: @layer, direction: if @shift < 0.0 { :left } else { :right } }
}
