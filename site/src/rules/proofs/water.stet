// Why the solver may give up on a sky that has too little water left, and why every game ends.
import ../cell { Cell }
import ../position { Position, Strip, reaching }
import ../sky { Direction, Move, upwind }

// The water that could still fall, less what the gardens need.
pub spec fn spare_water(position: Position) -> Int { position.strips.sum(strip => spare_in(strip)) }

spec fn spare_in(strip: Strip) -> Int { strip.air.sum(cell => loose(cell)) - strip.thirst() }

spec fn loose(cell: Cell) -> Int {
  match cell {
    :dry | :damp => 0
    :cold(gathered) => gathered
    :cloud(drops) => drops
  }
}

pub proof fn short_is_hopeless(position: Position) {
  require spare_water(position) < 0
  claim position.is_hopeless()

  prove every moves: Int { not position.can_be_won_within(moves) } by {
    stays_short(position, moves)
  }
}

proof fn stays_short(position: Position, moves: Int) {
  require spare_water(position) < 0
  decreases max(moves, 0)
  claim not position.can_be_won_within(moves)

  if moves > 0 {
    prove every move: Move { not position.after(move).can_be_won_within(moves - 1) } by {
      never_gains(position, move)
      stays_short(position.after(move), moves - 1)
    }
  }
}

proof fn never_gains(position: Position, move: Move) {
  claim spare_water(position.after(move)) <= spare_water(position)

  if position.allows(move) {
    slid = position.slid(move)
    slide_keeps(position, move, strip => spare_in(strip), cell => loose(cell))
    prove every strip in slid.strips { spare_in(strip.rained()) <= spare_in(strip) } by {
      rain_spends(strip, strip.air.size)
    }
  }
}

// The drops that get down to a layer were taken from the cells above it.
proof fn rain_spends(strip: Strip, layer: Int) {
  require 0 <= layer <= strip.air.size
  decreases layer
  claim strip.rained().air[..layer].sum(cell => loose(cell)) + reaching(strip.air, layer)
    <= strip.air[..layer].sum(cell => loose(cell))

  if layer > 0 { rain_spends(strip, layer - 1) }
}

// A slide keeps any total that counts a layer's cells alike in every strip.
proof fn slide_keeps(
  position: Position,
  move: Move,
  total: fn(Strip) -> Int,
  share: fn(Cell) -> Int,
) {
  require move.layer < position.layers
  require every strip in position.strips {
    every cell: Cell {
      total(strip.with_cell(move.layer, cell))
        == total(strip) - share(strip.air[move.layer]) + share(cell)
    }
  }

  claim position.slid(move).strips.sum(total) == position.strips.sum(total)

  // The first few strips gain the cell that comes in at one side, and lose the one that leaves by
  // the other.
  width = position.strips.size
  prove every count in 1..width + 1 {
    enters = if move.direction == :left { upwind(count - 1, :left, width) } else { width - 1 }
    leaves = if move.direction == :left { 0 } else { count - 1 }
    position.slid(move).strips[..count].sum(total) + share(position.strips[leaves].air[move.layer])
      == position.strips[..count].sum(total) + share(position.strips[enters].air[move.layer])
  }
}

// Counts each drop that could still fall once for every layer that it has yet to leave.
pub spec fn height_of_water(position: Position) -> Int {
  opaque

  claim result >= 0

  height_above(position, position.layers)
}

spec fn height_above(position: Position, layer: Int) -> Int {
  require layer <= position.layers
  decreases max(layer, 0)
  claim result >= 0

  if layer <= 0 {
    0
  } else {
    height_above(position, layer - 1) + water_above(position, layer)
  }
}

spec fn water_above(position: Position, layer: Int) -> Int {
  require 0 <= layer <= position.layers
  claim result >= 0

  position.strips.sum(strip => loose_above(strip, layer))
}

spec fn loose_above(strip: Strip, layer: Int) -> Int {
  claim result >= 0

  strip.air[..layer.clamp(0, strip.air.size)].sum(cell => loose(cell))
}

pub proof fn water_sinks(position: Position, move: Move) {
  require position.allows(move)
  claim height_of_water(position.after(move)) < height_of_water(position)

  sinks_above(position, move, position.layers)
}

proof fn sinks_above(position: Position, move: Move, layer: Int) {
  require position.allows(move) and 0 <= layer <= position.layers
  decreases layer

  has_cloud = any strip in position.strips {
    any y in 0..layer { strip.air[y] is :cloud(_) }
  }

  claim height_above(position.after(move), layer) + (if has_cloud { 1 } else { 0 })
    <= height_above(position, layer)

  if layer > 0 {
    sinks_above(position, move, layer - 1)
    slid = position.slid(move)
    slide_keeps_above(position, move, layer)

    // A cloud in this layer is still in it after the slide.
    if position.strips.find_where(strip => strip.air[layer - 1] is :cloud(_)) is some(x) {
      opposite = if move.direction == :left { Direction.right } else { Direction.left }
      carried_to = if move.layer == layer - 1 { upwind(x, opposite, slid.strips.size) } else { x }
      prove slid.strips[carried_to].air[layer - 1] is :cloud(_)
    }

    rain_lowers(slid, layer, slid.strips.size)
  }
}

proof fn slide_keeps_above(position: Position, move: Move, layer: Int) {
  require move.layer < position.layers and 0 <= layer <= position.layers
  claim water_above(position.slid(move), layer) == water_above(position, layer)

  slide_keeps(
    position,
    move,
    strip => loose_above(strip, layer),
    cell => if move.layer < layer { loose(cell) } else { 0 },
  )
}

proof fn rain_lowers(position: Position, layer: Int, count: Int) {
  require 1 <= layer <= position.layers and 0 <= count <= position.strips.size
  decreases count

  has_cloud = any x in 0..count { position.strips[x].air[layer - 1] is :cloud(_) }
  claim position.rained().strips[..count].sum(strip => loose_above(strip, layer))
      + (if has_cloud { 1 } else { 0 })
    <= position.strips[..count].sum(strip => loose_above(strip, layer))

  if count > 0 {
    rain_lowers(position, layer, count - 1)
    rain_spends(position.strips[count - 1], layer)
  }
}
