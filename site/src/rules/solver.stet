// Finds the fewest moves that win a game, for hints and to set the mark for three stars.
import ./cell { Cell }
import ./game { Game }
import ./position { position_of }
import ./proofs/marks { marks_of, marks_of_strips }
import ./proofs/routes { lost_is_hopeless }
import ./proofs/search {
  are_reached, covers_key, covers_more, covers_moves, goes_deeper, is_shortest, leads, moves_on,
}
import ./proofs/water { height_of_water, short_is_hopeless, spare_water }
import ./sky { Direction, Move, Sky }

// The fingerprints of skies that can't be won, which one search passes on to the next.
pub type DeadEnds { fingerprints: Set<List<Int>> = Set() }
  claim every key in @fingerprints { covers_key([], [], key) }

pub fn DeadEnds.new() -> DeadEnds { DeadEnds {} }

// Returns none if the game can't be won from here.
pub fn shortest_route(start: Game) -> List<Move>? {
  claim (result is none) == start.position().is_hopeless()
  claim terminates
  claim if result is some(route) {
    start.position().after_all(route).is_won() and start.position().takes(route.size)
  }

  var dead_ends = DeadEnds()
  shortest_route_past(start, edit dead_ends)
}

// The same, but it skips the dead ends. If it finds no route, all that it met are added to them,
// and otherwise they're forgotten. The search is breadth first. It ends because every move brings
// some water lower, and nothing ever lifts any.
pub fn shortest_route_past(start: Game, edit dead_ends: DeadEnds) -> List<Move>? {
  claim (result is none) == start.position().is_hopeless()
  claim terminates
  claim if result is some(route) {
    start.position().after_all(route).is_won() and start.position().takes(route.size)
  }

  if start.outcome() == :watered { return [] }

  moves = all_moves(start.sky)
  var seen = replace(edit dead_ends.fingerprints, Set()), frontier: List<Game> = [start]
  spec var depth = 0
  while not frontier.is_empty() {
    invariant depth >= 0 and are_reached(start, frontier, depth)

    // Some game in the frontier is still on a shortest win, if there is one.
    invariant leads(frontier, start.position(), depth)

    // A sky that has been seen is no nearer a win than the frontier is, so it's safe to skip.
    invariant every key in seen { covers_key(frontier, [], key) }
    decreases height_of_water(start.position()) + 1 - depth

    var next = List<Game>()
    for done, reached in frontier {
      invariant are_reached(start, next, depth + 1)

      for tried, move in moves {
        invariant every key in seen { covers_key(frontier, next, key) }
        invariant every game in frontier[..done] {
          covers_moves(frontier, next, game.position(), moves)
        }

        invariant covers_moves(frontier, next, reached.position(), moves[..tried])

        var game = copy reached
        if game.play(move) is none { continue }
        proof goes_deeper(start, reached, move, game, depth)
        proof lost_is_hopeless(game.position())
        match game.outcome() {
          :watered => {
            proof is_shortest(start, frontier, game, depth)
            return game.moves[start.moves.size..]
          }
          :playing if has_enough_water(game.sky) and seen.add(fingerprint(game.sky)) => {
            proof covers_more(frontier, next, game)
            next.push(game)
          }
          else => continue
        }
      }
    }

    proof moves_on(start, frontier, next, moves, depth)
    frontier = next
    spec depth += 1
  }

  dead_ends.fingerprints = seen
  none
}

// How many different skies the search could meet, from this game or any that follows it. Returns
// none as soon as that's over the limit.
pub fn count_positions(start: Game, limit: Size) -> Size? {
  moves = all_moves(start.sky)
  var seen = Set.of([fingerprint(start.sky)]), waiting: List<Game> = [start]
  while seen.size <= limit {
    reached = waiting.pop() else return seen.size
    for move in moves {
      var game = copy reached
      if game.play(move) is none or game.outcome() != :playing { continue }
      if has_enough_water(game.sky) and seen.add(fingerprint(game.sky)) { waiting.push(game) }
    }
  }

  none
}

pub fn all_moves(sky: Sky) -> List<Move> {
  claim every move: Move { result.has(move) == (move.layer < sky.layers) }

  var moves = List<Move>()
  for layer in 0..sky.layers {
    for direction in Direction.all { moves.push(Move { layer, direction }) }
  }

  moves
}

// Damp air never gives its water back, so only the rest can still reach a garden.
fn has_enough_water(sky: Sky) -> Bool {
  claim result or position_of(sky).is_hopeless()

  spare = sky.columns.sum(column => {
    column.air.sum(cell => if cell == :damp { 0 } else { cell.water() }) - column.thirst()
  })

  prove spare == spare_water(position_of(sky))
  proof if spare < 0 { short_is_hopeless(position_of(sky)) }
  spare >= 0
}

// Leaves out what can't matter to a win, such as puddles, so that more routes meet.
fn fingerprint(sky: Sky) -> List<Int> {
  claim result == marks_of(position_of(sky))

  var marks: List<Int> = [sky.layers]
  for x, column in sky.columns {
    invariant marks == [sky.layers] + marks_of_strips(position_of(sky).strips[..x])

    marks.push(if column.plot == :hay { -1 - column.landed } else { column.thirst() })
    spec before = marks
    for y, cell in column.air {
      invariant marks == before + column.air[..y].map(done => mark_of(done))

      marks.push(mark_of(cell))
    }
  }

  marks
}

pub fn mark_of(cell: Cell) -> Int {
  match cell {
    :dry => 0
    :damp => 1
    :cold(gathered) => -1 - gathered
    :cloud(drops) => 1 + drops
  }
}
