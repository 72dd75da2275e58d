// One cell or plot by itself, as the help and the maker show it.
import ../made/grid { Piece }
import ./cells { paint_cell }
import ./pen { Pen, placed }
import ./plots { paint_plot }

pub const specimen_width = 260
pub const specimen_height = 220

pub fn paint_specimen(pen: Pen, piece: Piece) {
  (x, y) = (F64(specimen_width) / 2.0, F64(specimen_height) / 2.0)
  match piece {
    :air(cell) => placed(pen, x, y, 2.0, () => paint_cell(pen, cell, 96.0, 0.0))
    :ground(plot) => placed(pen, x, y + 50.0, 2.0, () => paint_plot(pen, plot, 0.0, 0.0))
  }
}
