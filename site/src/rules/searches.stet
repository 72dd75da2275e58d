// The searches that a made sky can make long. They run as Wasm, which is several times faster, and
// which can be given a sky's columns but not a Sky.
import ./column { Column }
import ./game { Game }
import ./hint { Hint, hint_for }
import ./position { position_of }
import ./sky { Move, Sky }
import ./solver { count_positions, shortest_route }

export fn has_more_positions(columns: [Column], limit: Size) -> Bool {
  count_positions(start_of(columns), limit) is none
}

// Returns none if it can't be won.
export fn fewest_moves(columns: [Column]) -> Size? {
  claim every sky: Sky {
    if sky.columns == columns {
      if result is some(moves) {
        position_of(sky).takes(moves)
      } else {
        position_of(sky).is_hopeless()
      }
    }
  }

  shortest_route(start_of(columns))?.size
}

export fn hint_after(columns: [Column], moves: [Move]) -> Hint? {
  hint_for(start_of(columns), moves)
}

fn start_of(columns: [Column]) -> Game { Game(Sky.of(columns) else panic("these aren't a sky's")) }
