import random
import ./cell { Cell }
import ./column { Column, Plot }
import ./helpers { left, right, sky_of }

test "the solver finds the one way to win in three" {
  game = Game(sky_of(". . 4 . . / . ~ . . . / . . . . . / _ _ _ 1 _"))
  expect shortest_route(game) == [right(1), right(0), right(2)]
}

test "a game that's won needs no moves, and one that's lost or hopeless has none" {
  var won = Game(sky_of("2 . / _ 1")), lost = Game(sky_of("3 . / 1 H"))
  _ = won.play(left(0))
  _ = lost.play(left(0))
  expect shortest_route(won) == some([])
  expect shortest_route(lost) is none
  expect shortest_route(Game(sky_of("1 . / . . / 1 _"))) is none
}

test "the solver counts on the drop that cold air already holds" {
  route = shortest_route(Game(sky_of("1 . . / . * . / 1 _ 1"))) else panic("no route")
  expect route.size == 3
}

// The slow model tries every sequence of moves, and skips nothing.
fn fewest_moves(game: Game) -> Int? {
  if game.outcome() == :watered { return 0 }
  var counts = List<Int>()
  for layer in 0..game.sky.layers {
    for move in [left(layer), right(layer)] {
      var next = copy game
      if next.play(move) is not none and fewest_moves(next) is some(count) {
        counts.push(count + 1)
      }
    }
  }

  counts.min()
}

const cells: List<Cell> = [:dry, :dry, :damp, :cold(0), :cold(1), :cloud(1), :cloud(3)]
const plots: List<Plot> = [:sand, :hay, :garden(1), :garden(2)]

test "the solver's route wins, and is as short as the slow model's" {
  var rng = random.new(each(0..150))
  columns = List.filled_by(3, _ => Column {
    air: List.filled_by(3, _ => cells[rng.below(cells.size)]),
    plot: plots[rng.below(plots.size)],
  })

  var game = Game(Sky.of(columns) else panic("not a sky"))
  route = shortest_route(game)
  expect route.map(moves => Int(moves.size)) == fewest_moves(game)
  if route is some(moves) {
    for move in moves { expect game.play(move) is not none }

    expect game.outcome() == :watered
  }
}

test "the solver's route leaves out the moves that have been made" {
  var game = Game(sky_of(". . 4 . . / . ~ . . . / . . . . . / _ _ _ 1 _"))
  _ = game.play(right(1))
  expect shortest_route(game) == [right(0), right(2)]
}

// In the first sky, two routes meet with different drops left in a cloud. In the second, they meet
// with different drops in cold air.
test "the solver tells apart skies that differ only in the drops that a cell holds" {
  (chart, fewest) = each((". 5 / . . / 2 4 / 2 3", 2), (". . . 5 / ~ ~ o . / o * 3 . / 2 2 3 _", 4))
  var game = Game(sky_of(chart))
  route = shortest_route(game) else panic("no route")
  expect route.size == fewest and fewest_moves(game) == fewest
  for move in route { expect game.play(move) is not none }

  expect game.outcome() == :watered
}

test "the count of positions takes in the start, and stops just past its limit" {
  // With two drops left, the cloud is over the middle column. With one, it is back over the first.
  game = Game(sky_of("3 . . / _ _ 1"))
  expect count_positions(game, 3) == 3 and count_positions(game, 2) is none
}

test "searches that share dead ends agree with fresh ones, and meet only what was counted" {
  var rng = random.new(each(0..100))
  columns = List.filled_by(4, _ => Column {
    air: List.filled_by(3, _ => cells[rng.below(cells.size)]),
    plot: plots[rng.below(plots.size)],
  })

  start = Game(Sky.of(columns) else panic("not a sky"))
  positions = count_positions(start, 100_000) else panic("too many")
  moves = List.filled_by(5, _ => all_moves(start.sky)[rng.below(6)])
  var dead_ends = DeadEnds()
  for played in reverse 0..=moves.size {
    game = start.after_all(moves[..played])
    expect shortest_route_past(game, edit dead_ends)?.size == shortest_route(game)?.size
    expect dead_ends.fingerprints.size < positions
  }
}
