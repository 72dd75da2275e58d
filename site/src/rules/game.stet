// A game is a sky and the moves that led to it. This file says when it's won or lost.
import ./column { Column, Drop, is_shower }
import ./position { Position, position_of }
import ./proofs/showers { follows_position }
import ./sky { Move, Sky, has_rained }

pub type Outcome = playing | watered | hay_spoiled | out_of_rain

pub type Game { pub readonly sky: Sky, pub readonly moves: List<Move> = [] }

pub fn Game.new(take sky: Sky) -> Game { Game { sky } }

pub spec fn Game.position(self) -> Position { position_of(@sky) }

// Returns each column's drops, or none if the game is over or has no such layer.
pub fn Game.play(edit self, move: Move) -> List<List<Drop>>? {
  claim (result is not none) == (old self).position().allows(move)
  claim if result is none { identical(self, old self) } else { @moves == old @moves + [move] }
  claim @position() == (old self).position().after(move)
  claim @sky.water == old @sky.water
  claim if result is some(showers) {
    every x, before in (old @sky).slid(move).columns {
      has_rained(before, showers[x], @sky.columns[x])
    }
  }

  if @outcome() != :playing or move.layer >= @sky.layers { return none }
  @moves.push(move)
  showers = @sky.play(move)
  proof follows_position(old @sky, move, showers, @sky)
  showers
}

// Where each column's drops would stop after a move. There are none if it would be refused.
pub fn Game.forecast(self, move: Move) -> List<List<Drop>> {
  claim if @position().allows(move) {
    result.size == @sky.columns.size
      and every x, before in @sky.slid(move).columns { is_shower(before.air, result[x]) }
  } else {
    result.is_empty()
  }

  var trial = copy self
  trial.play(move) else []
}

// The game that these further moves lead to. Any that are refused are left out.
pub fn Game.after_all(self, moves: [Move]) -> Game {
  claim result.position() == @position().after_all(moves)
  claim if @position().allows_all(moves) {
    result.moves == @moves + moves
  } else {
    result.moves.size < @moves.size + moves.size
  }

  var game = copy self
  for done, move in moves {
    invariant game.position() == @position().after_all(moves[..done])
    invariant if @position().allows_all(moves[..done]) {
      game.moves == @moves + moves[..done]
    } else {
      game.moves.size < @moves.size + done
    }

    _ = game.play(move)
  }

  game
}

// Wet hay loses the game, even in the shower that waters the last garden.
pub fn Game.outcome(self) -> Outcome {
  spec is_hay_dry = every column in @sky.columns {
    if column.plot is :hay { column.landed == 0 }
  }

  spec are_gardens_watered = every column in @sky.columns {
    if column.plot is :garden(need) { column.landed >= need }
  }

  spec has_clouds = any column in @sky.columns {
    any cell in column.air { cell is :cloud(_) }
  }

  claim (result == :hay_spoiled) == not is_hay_dry
  claim (result == :watered) == (is_hay_dry and are_gardens_watered)
  claim (result == :playing) == (is_hay_dry and not are_gardens_watered and has_clouds)
  claim (result == :watered) == @position().is_won()
  claim (result == :playing) == @position().is_open()

  if @sky.columns.any(column => column.has_wet_hay()) { return :hay_spoiled }
  if @sky.columns.all(column => column.thirst() == 0) { return :watered }
  has_rain = @sky.columns.any(column => column.air.any(cell => cell.is_cloud()))
  if has_rain { :playing } else { :out_of_rain }
}
