// Advice for a player who's stuck.
import ./game { Game }
import ./sky { Move }
import ./solver { shortest_route }

// A hint is the first move of a shortest win, or else the fewest moves to undo before there is one.
pub type Hint = slide(move: Move, moves_to_win: Size) | go_back(moves: Size)

// Returns none if these moves have won already, or if the level could never be won.
pub fn hint_for(start: Game, moves: [Move]) -> Hint? {
  for undone in 0..=moves.size {
    var game = copy start
    for move in moves[..moves.size - undone] { _ = game.play(move) }

    route = shortest_route(game) else continue
    return if undone > 0 { :go_back(undone) } else { :slide(try route.first(), route.size) }
  }

  none
}
