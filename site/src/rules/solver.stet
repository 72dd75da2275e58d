// Finds the fewest moves that win a game, for hints and to set the mark for three stars.
import ./game { Game }
import ./position { position_of }
import ./proofs/water { short_is_hopeless, spare_water }
import ./sky { Direction, Move, Sky }

// Returns none if the game can't be won from here. The search is breadth first. It ends because
// every move brings some water lower, and nothing ever lifts any.
pub fn shortest_route(start: Game) -> List<Move>? {
  if start.outcome() == :watered { return [] }

  moves = all_moves(start.sky)
  var seen = Set<Text>(), queue = Deque<Game>()
  queue.push_back(start)
  while queue.pop_front() is some(reached) {
    for move in moves {
      var game = copy reached
      if game.play(move) is none { break }
      match game.outcome() {
        :watered => return game.moves[start.moves.size..]
        :playing if has_enough_water(game.sky) and seen.add(fingerprint(game.sky)) => {
          queue.push_back(game)
        }
        else => continue
      }
    }
  }

  none
}

pub fn all_moves(sky: Sky) -> List<Move> {
  var moves = List<Move>()
  for layer in 0..sky.layers {
    for direction in Direction.all { moves.push(Move { layer, direction }) }
  }

  moves
}

// Damp air never gives its water back, so only the rest can still reach a garden.
fn has_enough_water(sky: Sky) -> Bool {
  claim result or position_of(sky).is_hopeless()

  spare = sky.columns.sum(column => {
    column.air.sum(cell => if cell == :damp { 0 } else { cell.water() }) - column.thirst()
  })

  prove spare == spare_water(position_of(sky))
  proof if spare < 0 { short_is_hopeless(position_of(sky)) }
  spare >= 0
}

// Two skies from one game have the same fingerprint if the same moves win them.
fn fingerprint(sky: Sky) -> Text {
  var marks = ""
  for column in sky.columns {
    marks.add("{column.thirst()}")
    for cell in column.air {
      marks.add(match cell {
        :dry => "."
        :damp => "~"
        :cold(gathered) => "o{gathered}"
        :cloud(drops) => "c{drops}"
      })
    }
  }

  marks
}
