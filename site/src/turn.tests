import random
import ./levels/campaign
import ./rules/cell { Cell }
import ./rules/column { Column }
import ./rules/helpers { left, sky_of }
import ./rules/sky { Move }
import ./rules/solver { all_moves }

fn turn_of(edit sky: Sky, move: Move) -> Turn {
  slid = sky.slid(move)
  Turn { slid, showers: sky.play(move) }
}

test "a cell looks dry until its drop arrives, and the garden waits for its own" {
  var sky = sky_of("3 . / 2 . / . . / 1 _")
  turn = turn_of(edit sky, left(2))
  expect turn.cell_at(0, 0, 0.1).now == :cloud(3) and turn.cell_at(0, 0, 0.3).now == :cloud(2)
  expect turn.cell_at(0, 2, 0.55).now == :dry and turn.cell_at(0, 2, 0.65).now == :damp
  expect turn.landed_at(0, 0.85) == 0.0 and 0.0 < turn.landed_at(0, 0.95) < 1.0
}

test "a drop has fallen just the right distance when it arrives" {
  drop = Drop { from: 1, to: each(2..6) }
  expect layers_fallen(arrival(drop)).is_near(F64(drop.to - 1), 0.0001)
}

test "the animation ends on the sky that the rules gave" {
  var sky = campaign.levels[each(0..campaign.levels.size)].start().sky
  var rng = random.new(each(0..10))
  moves = all_moves(sky)
  for _ in 0..8 {
    turn = turn_of(edit sky, moves[rng.below(moves.size)])
    end = turn.length() + 0.001
    for x, column in sky.columns {
      expect turn.landed_at(x, end) == F64(column.landed)
      for layer, cell in column.air {
        change = turn.cell_at(x, layer, end)
        expect change.now == cell and change.blend == 1.0
      }
    }
  }
}

test "any column's animation can be drawn at every moment, from its old cells to its new" (
  air: (Cell, Cell, Cell, Cell, Cell),
) {
  column = Column { air: [air.0, air.1, air.2, air.3, air.4], plot: :sand }
  var sky = Sky.of([column]) else panic("not a sky")
  turn = turn_of(edit sky, left(0))
  for layer, cell in sky.columns[0].air {
    seen = List.filled_by(40, step => turn.cell_at(0, layer, F64(step) * 0.05).now)
    expect seen.first() == column.air[layer] and seen.last() == cell
  }
}
