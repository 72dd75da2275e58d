// One cell or plot by itself, as the help shows it.
import ../rules/cell { Cell }
import ../rules/column { Plot }
import ./cells { paint_cell }
import ./pen { Pen, placed }
import ./plots { paint_plot }

pub type Specimen = air(Cell) | ground(Plot)

pub const specimen_width = 260
pub const specimen_height = 220

pub fn paint_specimen(pen: Pen, specimen: Specimen) {
  (x, y) = (F64(specimen_width) / 2.0, F64(specimen_height) / 2.0)
  match specimen {
    :air(cell) => placed(pen, x, y, 2.0, () => paint_cell(pen, cell, 96.0, 0.0))
    :ground(plot) => placed(pen, x, y + 50.0, 2.0, () => paint_plot(pen, plot, 0.0, 0.0))
  }
}
