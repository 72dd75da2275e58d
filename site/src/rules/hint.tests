import ./helpers { left, right, sky_of }

fn start() -> Game {
  Game(sky_of(". . 3 . . / . . ~ . . / . ~ . . . / _ _ 1 _ _"))
}

test "a hint starts the shortest win from where the player is" {
  // This sky has just one shortest win, so there are no ties to break.
  game = Game(sky_of(". . 4 . . / . ~ . . . / . . . . . / _ _ _ 1 _"))
  expect hint_for(game, []) == :slide(right(1), 3)
  expect hint_for(game, [right(1)]) == :slide(right(0), 2)
}

test "with no win left, a hint says how far back the last chance was" {
  expect hint_for(start(), [left(0), left(0)]) == :go_back(1)
  expect hint_for(start(), [left(0), left(0), left(0)]) == :go_back(2)
}

test "there's no hint for a game that's won" { expect hint_for(start(), [right(2)]) is none }

test "there's no hint for a level that could never be won" {
  hopeless = Game(sky_of("2 . / . . / . . / 1 _"))
  expect hint_for(hopeless, []) is none and hint_for(hopeless, [left(0)]) is none
}

test "after wet hay, a hint goes back to where the hay can be kept dry" {
  game = Game(sky_of(". 3 . / 1 _ H"))
  expect hint_for(game, [right(0)]) == :go_back(1)
  expect hint_for(game, []) == :slide(left(0), 1)
}
