// Why the solver's search misses no win. Its frontier is the games that it has kept after some
// number of moves, and `next` is those that it has kept so far after one more.
import ../game { Game }
import ../position { Position }
import ../sky { Move }
import ./marks { marks_of, same_marks_win_alike }
import ./routes { counts_every_route, more_is_enough }
import ./water { height_of_water, water_sinks }

spec fn is_reached(start: Game, game: Game, depth: Int) -> Bool {
  depth >= 0
    and game.moves.size == start.moves.size + depth
    and game.position() == start.position().after_all(game.moves[start.moves.size..])
    and height_of_water(game.position()) + depth <= height_of_water(start.position())
}

// Each of these games is `depth` moves from the start, and hasn't been won.
pub spec fn are_reached(start: Game, games: [Game], depth: Int) -> Bool {
  every game in games {
    is_reached(start, game, depth) and not game.position().is_won()
  }
}

spec fn any_wins(games: [Game], moves: Int) -> Bool {
  any game in games { game.position().can_be_won_within(moves) }
}

// Whatever wins the start, one of these games wins `depth` moves sooner.
pub spec fn leads(games: [Game], start: Position, depth: Int) -> Bool {
  every moves: Int {
    if start.can_be_won_within(moves) { any_wins(games, moves - depth) }
  }
}

// The search needn't keep this position, since a game that it has kept wins at least as soon.
spec fn covers(frontier: [Game], next: [Game], position: Position) -> Bool {
  every moves: Int {
    if position.can_be_won_within(moves) { any_wins(frontier, moves) or any_wins(next, moves) }
  }
}

pub spec fn covers_key(frontier: [Game], next: [Game], key: [Int]) -> Bool {
  every position: Position {
    if marks_of(position) == key { covers(frontier, next, position) }
  }
}

pub spec fn covers_moves(
  frontier: [Game],
  next: [Game],
  position: Position,
  moves: [Move],
) -> Bool {
  every move in moves {
    if position.allows(move) { covers(frontier, next, position.after(move)) }
  }
}

pub proof fn goes_deeper(start: Game, reached: Game, move: Move, game: Game, depth: Int) {
  require is_reached(start, reached, depth) and reached.position().allows(move)
  require game.moves == reached.moves + [move] and game.position() == reached.position().after(move)
  claim is_reached(start, game, depth + 1)

  water_sinks(reached.position(), move)
}

pub proof fn is_shortest(start: Game, frontier: [Game], won: Game, depth: Int) {
  require depth >= 0
    and are_reached(start, frontier, depth)
    and leads(frontier, start.position(), depth)
  require is_reached(start, won, depth + 1) and won.position().is_won()
  claim start.position().takes(depth + 1) and not start.position().is_hopeless()

  counts_every_route(start.position(), won.moves[start.moves.size..])
}

// Keeping a game covers it and all that look like it, and uncovers nothing.
pub proof fn covers_more(frontier: [Game], next: [Game], game: Game) {
  claim covers_key(frontier, next + [game], marks_of(game.position()))
  claim every position: Position {
    if covers(frontier, next, position) { covers(frontier, next + [game], position) }
  }

  prove every position: Position {
    if marks_of(position) == marks_of(game.position()) { covers(frontier, next + [game], position) }
  } by {
    prove every moves: Int {
      position.can_be_won_within(moves) == game.position().can_be_won_within(moves)
    } by {
      same_marks_win_alike(position, game.position(), moves)
    }
  }
}

// Once all of the frontier's moves are covered, `next` can take its place.
pub proof fn moves_on(start: Game, frontier: [Game], next: [Game], moves: [Move], depth: Int) {
  require depth >= 0
    and leads(frontier, start.position(), depth)
    and is_spent(frontier, next, moves)
  claim leads(next, start.position(), depth + 1)
  claim every position: Position {
    if covers(frontier, next, position) { covers(next, [], position) }
  }

  prove every count: Int {
    if any_wins(frontier, count) { any_wins(next, count - 1) and any_wins(next, count) }
  } by {
    next_is_closer(frontier, next, moves, count)
    any_wins_in_more(next, count - 1)
  }
}

spec fn is_spent(frontier: [Game], next: [Game], moves: [Move]) -> Bool {
  every game in frontier {
    not game.position().is_won()
      and covers_moves(frontier, next, game.position(), moves)
      and every move: Move {
        if game.position().allows(move) { moves.has(move) }
      }
  }
}

proof fn next_is_closer(frontier: [Game], next: [Game], moves: [Move], count: Int) {
  require is_spent(frontier, next, moves)
  decreases max(count, 0)
  claim if any_wins(frontier, count) { any_wins(next, count - 1) }

  if count > 0 {
    // A win's first move is covered, by `next` or by a game in the frontier that wins sooner.
    prove every game in frontier {
      if game.position().can_be_won_within(count) {
        any_wins(frontier, count - 1) or any_wins(next, count - 1)
      }
    }

    next_is_closer(frontier, next, moves, count - 1)
    any_wins_in_more(next, count - 2)
  }
}

proof fn any_wins_in_more(games: [Game], moves: Int) {
  claim if any_wins(games, moves) { any_wins(games, moves + 1) }

  if games.first_where(game => game.position().can_be_won_within(moves)) is some(game) {
    more_is_enough(game.position(), moves, moves + 1)
  }
}
