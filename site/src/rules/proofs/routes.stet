// Plain facts about how many moves a position takes to win.
import ../position { Position }
import ../sky { Move }

// `can_be_won_within` overlooks no list of moves that wins.
pub proof fn counts_every_route(position: Position, route: [Move]) {
  require position.after_all(route).is_won()
  claim position.can_be_won_within(route.size)

  counts_route_and_rest(position, route, 0)
}

proof fn counts_route_and_rest(position: Position, route: [Move], rest: Int) {
  require position.after_all(route).can_be_won_within(rest)
  decreases route.size
  claim position.can_be_won_within(route.size + rest)

  if route.last() is some(last) {
    earlier = route[..route.size - 1]
    if not position.after_all(earlier).allows(last) {
      more_is_enough(position.after_all(earlier), rest, rest + 1)
    }

    counts_route_and_rest(position, earlier, rest + 1)
  }
}

pub proof fn more_is_enough(position: Position, fewer: Int, more: Int) {
  require fewer <= more
  decreases max(fewer, 0)
  claim if position.can_be_won_within(fewer) { position.can_be_won_within(more) }

  if fewer > 0 {
    prove every move: Move {
      if position.after(move).can_be_won_within(fewer - 1) {
        position.after(move).can_be_won_within(more - 1)
      }
    } by {
      more_is_enough(position.after(move), fewer - 1, more - 1)
    }
  }
}

pub proof fn lost_is_hopeless(position: Position) {
  claim position.is_open() or position.is_won() or position.is_hopeless()
}

pub proof fn wins_from_start(start: Position, moves: [Move], rest: Size) {
  require start.after_all(moves).can_be_won_within(rest) and moves.size + rest <= Int.max_value()
  claim not start.is_hopeless()

  counts_route_and_rest(start, moves, rest)
}

// The first move of a shortest route is allowed, and leaves one move fewer to make.
pub proof fn starts_with_first(position: Position, route: [Move]) {
  require route.size > 0 and position.after_all(route).is_won() and position.takes(route.size)
  claim position.allows(route[0]) and position.after(route[0]).takes(route.size - 1)

  splits_first(position, route)
  counts_every_route(position.after(route[0]), route[1..])
}

proof fn splits_first(position: Position, route: [Move]) {
  require route.size > 0
  decreases route.size
  claim position.after_all(route) == position.after(route[0]).after_all(route[1..])

  if route.size > 1 { splits_first(position, route[..route.size - 1]) }
}
