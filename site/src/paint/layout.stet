// Where the board lies on the canvas, in CSS pixels. The style sheet decides, and the painter
// measures.

pub data Layout {
  width: F64,
  height: F64,
  left: F64,
  top: F64,
  cell_width: F64,
  cell_height: F64,
  columns: Size,
  layers: Size,
}

// The middle of a column or a layer. A fraction is part of the way to the next.
pub fn Layout.x(self, column: F64) -> F64 { @left + (column + 0.5) * @cell_width }
pub fn Layout.y(self, layer: F64) -> F64 { @top + (layer + 0.5) * @cell_height }

pub fn Layout.board_width(self) -> F64 { F64(@columns) * @cell_width }

// Things are drawn as if a cell were 114 by 100, and then scaled by this to fit the real one.
pub fn Layout.scale(self) -> F64 { min(@cell_width / 114.0, @cell_height / 100.0) }

// The line that the gardens and haystacks stand on, and the far edge of the plain behind them.
pub fn Layout.ground(self) -> F64 { @y(F64(@layers) + 0.42) }
pub fn Layout.horizon(self) -> F64 { @ground() - 56.0 * @scale() }
