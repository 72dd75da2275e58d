// The cells and ground of a sky that a player is making.
import ../rules/cell { Cell }
import ../rules/chart { read_sky, write_chart }
import ../rules/column { Column, Plot }
import ../rules/sky { Sky }

pub type Width = Size where 3 <= it <= 6
pub type Height = Size where 2 <= it <= 5

pub type Piece = air(Cell) | ground(Plot)

pub type Grid { pub readonly sky: Sky }
  claim 3 <= @sky.columns.size <= 6 and 2 <= @sky.layers <= 5

pub fn Grid.blank() -> Grid { Grid.of(List.filled(5, blank_column(3))) }

// Returns none if the chart can't be read, or its sky is too large or too small.
pub fn Grid.read(chart: Str) -> Grid? {
  claim if result is some(grid) { read_sky(chart) == grid.sky }

  sky = try read_sky(chart)
  if Width.of(sky.columns.size) is none or Height.of(sky.layers) is none { return none }
  Grid { sky }
}

pub fn Grid.chart(self) -> Text { write_chart(@sky) }

pub fn Grid.width(self) -> Width { @sky.columns.size }
pub fn Grid.height(self) -> Height { @sky.layers }

// The ground is the row after the last layer.
pub fn Grid.piece_at(self, x: Size, row: Size) -> Piece {
  require x < @width() and row <= @height()

  if row < @height() { :air(@sky.columns[x].air[row]) } else { :ground(@sky.columns[x].plot) }
}

pub fn Grid.with_piece(self, x: Size, row: Size, piece: Piece) -> Grid {
  require x < @width() and row <= @height() and (piece is :ground(_)) == (row == @height())
  claim result.width() == @width() and result.height() == @height()
  claim every across in 0..@width() {
    every down in 0..@height() + 1 {
      result.piece_at(across, down)
        == if across == x and down == row { piece } else { @piece_at(across, down) }
    }
  }

  var columns = copy @sky.columns
  match piece {
    :air(cell) => columns[x].air[row] = cell
    :ground(plot) => columns[x].plot = plot
  }

  Grid.of(columns)
}

// Columns come and go at the right, and layers at the bottom. New ones are dry air and sand.
pub fn Grid.resized(self, width: Width, height: Height) -> Grid {
  claim result.width() == width and result.height() == height
  claim every x, column in result.sky.columns {
    column.plot == (if x < @width() { @sky.columns[x].plot } else { :sand })
      and every y, cell in column.air {
        cell == if x < @width() and y < @height() { @sky.columns[x].air[y] } else { :dry }
      }
  }

  Grid.of(List.filled_by(width, x => {
    kept = @sky.columns.get(x) else return blank_column(height)
    Column { air: List.filled_by(height, y => kept.air.get(y) else :dry), plot: kept.plot }
  }))
}

fn Grid.of(take columns: List<Column>) -> Grid {
  proved require 3 <= columns.size <= 6 and 2 <= columns[0].air.size <= 5

  Grid { sky: Sky.of(columns) else panic("a grid's columns are all of one height") }
}

fn blank_column(height: Height) -> Column { Column { air: List.filled(height, :dry), plot: :sand } }
