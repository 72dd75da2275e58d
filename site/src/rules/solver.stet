// Finds the fewest moves that win a game, for hints and to set the mark for three stars.
import ./game { Game }
import ./sky { Direction, Move, Sky }

// A game that the search has reached, and the moves that led to it.
data Trail { game: Game, route: List<Move> }

// Returns none if the game can't be won from here. The search is breadth first, and it ends because
// every move dampens or lands a drop for good, or brings one lower.
pub fn shortest_route(start: Game) -> List<Move>? {
  if start.outcome() == :watered { return [] }

  moves = all_moves(start.sky)
  var seen = Set<Text>(), queue = Deque<Trail>()
  queue.push_back(Trail { game: start, route: [] })
  while queue.pop_front() is some(trail) {
    for move in moves {
      var game = copy trail.game
      if game.play(move) is none { break }
      match game.outcome() {
        :watered => return trail.route + [move]
        :playing if has_enough_water(game.sky) and seen.add(fingerprint(game.sky)) => {
          queue.push_back(Trail { game, route: trail.route + [move] })
        }
        else => continue
      }
    }
  }

  none
}

pub fn all_moves(sky: Sky) -> List<Move> {
  var moves = List<Move>()
  for layer in 0..sky.layers {
    for direction in Direction.all { moves.push(Move { layer, direction }) }
  }

  moves
}

// Damp air never gives its water back, so only the rest can still reach a garden.
fn has_enough_water(sky: Sky) -> Bool {
  spare = sky.columns.sum(column => {
    column.air.sum(cell => if cell == :damp { 0 } else { cell.water() }) - column.thirst()
  })

  spare >= 0
}

// Two skies from one game have the same fingerprint if the same moves win them.
fn fingerprint(sky: Sky) -> Text {
  var marks = ""
  for column in sky.columns {
    marks.add("{column.thirst()}")
    for cell in column.air {
      marks.add(match cell {
        :dry => "."
        :damp => "~"
        :cold(gathered) => "o{gathered}"
        :cloud(drops) => "c{drops}"
      })
    }
  }

  marks
}
