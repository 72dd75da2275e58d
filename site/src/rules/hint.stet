// Advice for a player who's stuck.
import ./game { Game }
import ./position { Position }
import ./proofs/routes { starts_with_first, wins_from_start }
import ./sky { Move }
import ./solver { DeadEnds, shortest_route_past }

// A hint is the first move of a shortest win, or else the fewest moves to undo before there is one.
pub type Hint = slide(move: Move, moves_to_win: Size) | go_back(moves: Size)

// Returns none if these moves have won already, or if the level could never be won.
pub fn hint_for(start: Game, moves: [Move]) -> Hint? {
  claim if result is some(hint) { hint.is_true(start.position(), moves) }
  claim (result is none)
    == (start.position().after_all(moves).is_won() or start.position().is_hopeless())
  claim terminates

  // However far back it has to go, it does about the work of one search of the whole level.
  var dead_ends = DeadEnds()
  for undone in 0..moves.size + 1 {
    invariant every fewer in 0..undone { before_last(start.position(), moves, fewer).is_hopeless() }

    game = start.after_all(moves[..moves.size - undone])
    route = shortest_route_past(game, edit dead_ends) else continue
    proof wins_from_start(start.position(), moves[..moves.size - undone], route.size)
    proof if not route.is_empty() { starts_with_first(game.position(), route) }
    return if undone > 0 { :go_back(undone) } else { :slide(try route.first(), route.size) }
  }

  none
}

// What the page tells the player by this hint, after these moves.
pub spec fn Hint.is_true(self, start: Position, moves: [Move]) -> Bool {
  now = start.after_all(moves)
  match self {
    :slide(move, moves_to_win) =>
      now.allows(move) and now.takes(moves_to_win) and now.after(move).takes(moves_to_win - 1)
    :go_back(undone) => 1 <= undone <= moves.size
      and not before_last(start, moves, undone).is_hopeless()
      and every fewer in 0..undone { before_last(start, moves, fewer).is_hopeless() }
  }
}

spec fn before_last(start: Position, moves: [Move], undone: Int) -> Position {
  require 0 <= undone <= moves.size

  start.after_all(moves[..moves.size - undone])
}
