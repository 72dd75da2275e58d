// The whole sky and the plain beneath it, and what one move does to them.
import json { Json }
import ./column { Column, Drop, after_shower, caught, is_shower }

// `step` is how far a layer goes, in columns.
pub table Direction | step: Int {
  left              | -1
  right             | 1
}

pub data Move is Json { layer: Size, direction: Direction }

// No other file can change these fields, and every function here has to keep the claims.
pub type Sky {
  pub readonly columns: List<Column>,
  pub readonly layers: Size,
  pub readonly water: Int,
}
  claim @columns.size > 0
  claim every column in @columns { column.air.size == @layers }
  claim @water == @columns.sum(column => column.water())

// Returns none unless there are columns, and they're all of one height.
pub fn Sky.of(take columns: List<Column>) -> Sky? {
  claim (result is not none)
    == (columns.size > 0 and every column in columns { column.air.size == columns[0].air.size })
  claim if result is some(sky) { sky.columns == columns }

  layers = (try columns.first()).air.size
  if columns.any(column => column.air.size != layers) { return none }
  Sky { layers, water: columns.sum(column => column.water()), columns }
}

// Slides a layer by one cell, and then every cloud lets a drop fall. Returns each column's drops.
pub fn Sky.play(edit self, move: Move) -> List<List<Drop>> {
  require move.layer < @layers
  claim @water == old @water and @layers == old @layers
  claim @columns.size == old @columns.size and result.size == @columns.size
  claim every x, before in (old self).slid(move).columns {
    has_rained(before, result[x], @columns[x])
  }

  self = @slid(move)
  var showers = List<List<Drop>>()
  for edit column in @columns { showers.push(column.rain()) }

  showers
}

pub spec fn has_rained(before: Column, drops: [Drop], after: Column) -> Bool {
  is_shower(before.air, drops)
    and after.plot == before.plot
    and after.landed == before.landed + caught(drops, before.air.size)
    and every layer, cell in before.air {
      after.air[layer] == after_shower(cell, caught(drops, layer))
    }
}

// The sky after the slide and before the rain. What leaves by one edge comes in at the other.
pub fn Sky.slid(take self, move: Move) -> Sky {
  require move.layer < @layers
  claim result.water == old @water and result.layers == old @layers
  claim result.columns.size == old @columns.size
  claim never panics
  claim every x, before in old @columns {
    source = (old @columns)[upwind(x, move.direction, result.columns.size)]
    has_taken_cell(before, source, move.layer, result.columns[x])
  }

  match move.direction {
    :left => @slide_left(move.layer)
    :right => @slide_right(move.layer)
  }

  self
}

// Whether a column now has the cell that `source` had in one layer, and is otherwise as it was.
spec fn has_taken_cell(before: Column, source: Column, layer: Int, after: Column) -> Bool {
  after.plot == before.plot and after.landed == before.landed and every y, cell in before.air {
    after.air[y] == if y == layer { source.air[y] } else { cell }
  }
}

pub spec fn upwind(x: Int, direction: Direction, width: Int) -> Int {
  match direction {
    :left => if x == width - 1 { 0 } else { x + 1 }
    :right => if x == 0 { width - 1 } else { x - 1 }
  }
}

// The first cell changes places with each of the others in turn, until it's the last.
fn Sky.slide_left(edit self, layer: Size) {
  for x in 1..@columns.size {
    invariant every i, before in old @columns {
      source = if i < x - 1 { i + 1 } else if i == x - 1 { 0 } else { i }
      has_taken_cell(before, (old @columns)[source], layer, @columns[i])
    }

    @swap_cells(layer, x)
  }
}

fn Sky.slide_right(edit self, layer: Size) {
  for x in reverse 1..@columns.size {
    invariant every i, before in old @columns {
      source = if i > x - 1 { i - 1 } else if i == x - 1 { @columns.size - 1 } else { i }
      has_taken_cell(before, (old @columns)[source], layer, @columns[i])
    }

    @swap_cells(layer, x)
  }
}

// Swaps a column's cell with the one on its left.
fn Sky.swap_cells(edit self, layer: Size, x: Size) {
  require layer < @layers and 1 <= x < @columns.size

  held = @columns[x].air[layer]
  @columns[x].air[layer] = @columns[x - 1].air[layer]
  @columns[x - 1].air[layer] = held
}
