// The game as mathematics, so that claims can speak of moves that nobody has made. None of this is
// built. `Game.play` is proved to follow it, so it holds for the game that people play.
import ./cell { Cell }
import ./column { Column, Plot, after_shower, room }
import ./sky { Move, Sky, upwind }

// A column and a sky, with no limits on their numbers.
pub spec data Strip { air: List<Cell>, plot: Plot, landed: Int } where landed >= 0

pub spec type Position { pub readonly strips: List<Strip>, pub readonly layers: Int }
  claim every strip in @strips { strip.air.size == @layers }

pub spec fn strip_of(column: Column) -> Strip {
  Strip { air: column.air, plot: column.plot, landed: column.landed }
}

pub spec fn position_of(sky: Sky) -> Position {
  Position { strips: sky.columns.map(column => strip_of(column)), layers: sky.layers }
}

pub spec fn Position.is_hay_dry(self) -> Bool {
  every strip in @strips {
    if strip.plot is :hay { strip.landed == 0 }
  }
}

pub spec fn Position.is_watered(self) -> Bool {
  every strip in @strips {
    if strip.plot is :garden(need) { strip.landed >= need }
  }
}

pub spec fn Position.has_clouds(self) -> Bool {
  any strip in @strips {
    any cell in strip.air { cell is :cloud(_) }
  }
}

pub spec fn Position.is_won(self) -> Bool { @is_hay_dry() and @is_watered() }

pub spec fn Position.is_open(self) -> Bool { @is_hay_dry() and not @is_watered() and @has_clouds() }

pub spec fn Position.allows(self, move: Move) -> Bool { @is_open() and move.layer < @layers }

// A move that isn't allowed changes nothing.
pub spec fn Position.after(self, move: Move) -> Position {
  opaque
  if @allows(move) { @slid(move).rained() } else { self }
}

pub spec fn Position.after_all(self, moves: [Move]) -> Position {
  decreases moves.size
  claim result.layers == @layers

  last = moves.last() else return self
  @after_all(moves[..moves.size - 1]).after(last)
}

pub spec fn Position.allows_all(self, moves: [Move]) -> Bool {
  decreases moves.size

  last = moves.last() else return true
  earlier = moves[..moves.size - 1]
  @allows_all(earlier) and @after_all(earlier).allows(last)
}

pub spec fn Position.can_be_won_within(self, moves: Int) -> Bool {
  decreases max(moves, 0)

  if moves <= 0 { return moves == 0 and @is_won() }
  @is_won() or any move: Move { @allows(move) and @after(move).can_be_won_within(moves - 1) }
}

pub spec fn Position.is_hopeless(self) -> Bool {
  every moves: Int { not @can_be_won_within(moves) }
}

// Whether it can be won in this many moves, and in no fewer.
pub spec fn Position.takes(self, moves: Int) -> Bool {
  @can_be_won_within(moves) and not @can_be_won_within(moves - 1)
}

pub spec fn Position.slid(self, move: Move) -> Position {
  opaque

  require move.layer < @layers
  claim result.layers == @layers and result.strips.size == @strips.size
  claim every x, strip in @strips {
    source = @strips[upwind(x, move.direction, @strips.size)]
    result.strips[x] == strip.with_cell(move.layer, source.air[move.layer])
  }

  strips = range_list(0, @strips.size).map(x => {
    source = @strips[upwind(x, move.direction, @strips.size)]
    @strips[x].with_cell(move.layer, source.air[move.layer])
  })

  Position { strips, layers: @layers }
}

pub spec fn Strip.thirst(self) -> Int {
  if @plot is :garden(need) { max(need - @landed, 0) } else { 0 }
}

pub spec fn Strip.with_cell(self, layer: Int, cell: Cell) -> Strip {
  require 0 <= layer < @air.size

  Strip { ..self, air: @air.with_item_at(layer, cell) }
}

pub spec fn Position.rained(self) -> Position {
  Position { strips: @strips.map(strip => strip.rained()), layers: @layers }
}

pub spec fn Strip.rained(self) -> Strip {
  opaque

  claim result.plot == @plot and result.air.size == @air.size
  claim result.landed == @landed + reaching(@air, @air.size)
  claim every y, cell in @air {
    result.air[y] == after_shower(cell, min(reaching(@air, y), room(cell)))
  }

  air = range_list(0, @air.size)
    .map(y => { after_shower(@air[y], min(reaching(@air, y), room(@air[y]))) })

  Strip { air, plot: @plot, landed: @landed + reaching(@air, @air.size) }
}

// How many of a shower's drops get as far as a layer. The cell above keeps those that it has room
// for, and adds one if it's a cloud.
pub spec fn reaching(air: [Cell], layer: Int) -> Int {
  require 0 <= layer <= air.size
  decreases layer
  claim result >= 0

  if layer == 0 { return 0 }
  above = air[layer - 1]
  max(reaching(air, layer - 1) - room(above), 0) + if above is :cloud(_) { 1 } else { 0 }
}
