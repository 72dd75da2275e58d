// Finds the fewest moves that win a game, for hints and to set the mark for three stars.
import ./cell { Cell }
import ./game { Game }
import ./position { position_of }
import ./proofs/marks { marks_of, marks_of_strips, same_marks_win_alike }
import ./proofs/water { short_is_hopeless, spare_water }
import ./sky { Direction, Move, Sky }

// Returns none if the game can't be won from here. The search is breadth first. It ends because
// every move brings some water lower, and nothing ever lifts any.
pub fn shortest_route(start: Game) -> List<Move>? {
  if start.outcome() == :watered { return [] }

  moves = all_moves(start.sky)
  var seen = Set<List<Int>>(), queue = Deque<Game>()
  queue.push_back(start)
  while queue.pop_front() is some(reached) {
    for move in moves {
      var game = copy reached
      if game.play(move) is none { break }
      match game.outcome() {
        :watered => return game.moves[start.moves.size..]
        :playing if has_enough_water(game.sky) and seen.add(fingerprint(game.sky)) => {
          queue.push_back(game)
        }
        else => continue
      }
    }
  }

  none
}

pub fn all_moves(sky: Sky) -> List<Move> {
  var moves = List<Move>()
  for layer in 0..sky.layers {
    for direction in Direction.all { moves.push(Move { layer, direction }) }
  }

  moves
}

// Damp air never gives its water back, so only the rest can still reach a garden.
fn has_enough_water(sky: Sky) -> Bool {
  claim result or position_of(sky).is_hopeless()

  spare = sky.columns.sum(column => {
    column.air.sum(cell => if cell == :damp { 0 } else { cell.water() }) - column.thirst()
  })

  prove spare == spare_water(position_of(sky))
  proof if spare < 0 { short_is_hopeless(position_of(sky)) }
  spare >= 0
}

// Leaves out what can't matter to a win, such as puddles, so that more routes meet.
fn fingerprint(sky: Sky) -> List<Int> {
  claim result == marks_of(position_of(sky))

  var marks: List<Int> = [sky.layers]
  for x, column in sky.columns {
    invariant marks == [sky.layers] + marks_of_strips(position_of(sky).strips[..x])

    marks.push(if column.plot == :hay { -1 - column.landed } else { column.thirst() })
    spec before = marks
    for y, cell in column.air {
      invariant marks == before + column.air[..y].map(done => mark_of(done))

      marks.push(mark_of(cell))
    }
  }

  marks
}

pub fn mark_of(cell: Cell) -> Int {
  match cell {
    :dry => 0
    :damp => 1
    :cold(gathered) => -1 - gathered
    :cloud(drops) => 1 + drops
  }
}

// So the search loses nothing when it skips a sky whose fingerprint it has seen.
pub proof fn fingerprints_tell_skies_apart(one: Sky, other: Sky, moves: Size) {
  require fingerprint(one) == fingerprint(other)
  claim position_of(one).can_be_won_within(moves) == position_of(other).can_be_won_within(moves)

  same_marks_win_alike(position_of(one), position_of(other), moves)
}
