// Why the solver may give up on a sky that has too little water left.
import ../cell { Cell }
import ../position { Position, Strip, reaching }
import ../sky { Direction, Move, upwind }

// The water that could still fall, less what the gardens need.
pub spec fn spare_water(position: Position) -> Int { position.strips.sum(strip => spare_in(strip)) }

spec fn spare_in(strip: Strip) -> Int { strip.air.sum(cell => loose(cell)) - strip.thirst() }

spec fn loose(cell: Cell) -> Int {
  match cell {
    :dry | :damp => 0
    :cold(gathered) => gathered
    :cloud(drops) => drops
  }
}

pub proof fn short_is_hopeless(position: Position) {
  require spare_water(position) < 0
  claim position.is_hopeless()

  prove every moves: Size { not position.can_be_won_within(moves) } by {
    stays_short(position, moves)
  }
}

proof fn stays_short(position: Position, moves: Int) {
  require spare_water(position) < 0 and moves >= 0
  decreases moves
  claim not position.can_be_won_within(moves)

  if position.is_won() { sum_le(position.strips, _ => 0, strip => spare_in(strip)) }
  if moves > 0 {
    prove every move: Move { not position.after(move).can_be_won_within(moves - 1) } by {
      never_gains(position, move)
      stays_short(position.after(move), moves - 1)
    }
  }
}

proof fn never_gains(position: Position, move: Move) {
  claim spare_water(position.after(move)) <= spare_water(position)

  if position.allows(move) {
    slid = position.slid(move)
    slide_keeps(position, move)
    prove every strip in slid.strips { spare_in(strip.rained()) <= spare_in(strip) } by {
      rain_spends(strip, strip.air.size)
    }

    sum_le(slid.strips, strip => spare_in(strip.rained()), strip => spare_in(strip))
  }
}

// The drops that get down to a layer were taken from the cells above it.
proof fn rain_spends(strip: Strip, layer: Int) {
  require 0 <= layer <= strip.air.size
  decreases layer
  claim strip.rained().air[..layer].sum(cell => loose(cell)) + reaching(strip.air, layer)
    <= strip.air[..layer].sum(cell => loose(cell))

  if layer > 0 { rain_spends(strip, layer - 1) }
}

proof fn slide_keeps(position: Position, move: Move) {
  require move.layer < position.layers
  claim spare_water(position.slid(move)) == spare_water(position)

  if position.strips.size > 0 { slide_shifts(position, move, position.strips.size) }
}

// The first few strips gain the cell that comes in at one side, and lose the one that leaves by the
// other.
proof fn slide_shifts(position: Position, move: Move, count: Int) {
  require move.layer < position.layers and 1 <= count <= position.strips.size
  decreases count

  width = position.strips.size
  enters = if move.direction == :left { upwind(count - 1, :left, width) } else { width - 1 }
  leaves = if move.direction == :left { 0 } else { count - 1 }
  claim position.slid(move).strips[..count].sum(strip => spare_in(strip))
    == position.strips[..count].sum(strip => spare_in(strip))
      + loose(position.strips[enters].air[move.layer])
      - loose(position.strips[leaves].air[move.layer])

  if count > 1 { slide_shifts(position, move, count - 1) }
}
