import ./helpers { left, right, sky_of }

fn after(chart: Str, moves: [Move]) -> Game {
  var game = Game(sky_of(chart))
  for move in moves { _ = game.play(move) }

  game
}

test "a garden is watered only when it has all the drops that it needs" {
  chart = "3 . / . . / 2 _"
  expect after(chart, [left(1), left(1)]).outcome() == :playing
  expect after("3 . / ~ ~ / 2 _", [left(1)]).outcome() == :playing
  expect after("3 . / ~ ~ / 2 _", [left(1), left(1)]).outcome() == :watered
}

test "every garden has to be watered, and the last drop may do it" {
  expect after("2 . . / _ 1 1", [right(0)]).outcome() == :playing
  expect after("2 . . / _ 1 1", [right(0), right(0)]).outcome() == :watered
}

test "wet hay loses, even as the garden is watered" {
  expect after("1 1 / 1 H", [left(0)]).outcome() == :hay_spoiled
}

test "the game ends when the last cloud has gone" {
  expect after("1 . / . . / 1 _", [left(1)]).outcome() == :out_of_rain
}

test "a cloud that forms from the last drop keeps the game going" {
  expect after("1 . / . * / 1 _", [left(1)]).outcome() == :playing
}

test "a move after the end, or of a layer that isn't there, isn't counted" {
  expect after("3 . / _ 1", [left(0), left(0)]).moves == [left(0)]
  expect after("3 . / _ 1", [left(1)]).moves.is_empty()
}
