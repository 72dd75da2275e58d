import ./helpers { left, right, sky_of }

test "a layer carries its clouds, damp and cold round the edges, and the rest stays put" {
  sky = sky_of("1 . . ~ / 3 ~ . o / 1 _ H _")
  expect sky.slid(left(1)) == sky_of("1 . . ~ / ~ . o 3 / 1 _ H _")
  expect sky.slid(right(1)) == sky_of("1 . . ~ / o 3 ~ . / 1 _ H _")
}

test "the rain comes after the slide, and from the clouds of every layer" {
  var sky = sky_of("2 . . / . . 3 / . . . / _ _ _")
  expect sky.play(right(0)) == [[], [Drop { from: 0, to: 1 }], [Drop { from: 1, to: 2 }]]
  expect sky == sky_of(". 1 . / . ~ 2 / . . ~ / _ _ _")
}

test "a staircase of damp air lets a drop land" {
  var sky = sky_of(". 1 . / . ~ . / ~ . . / _ 1 _")
  expect sky.play(right(2)) == [[], [Drop { from: 0, to: 3 }], []]
  expect sky.columns.map(column => column.landed) == [0, 1, 0]
}

test "columns of different heights don't make a sky" {
  expect Sky.of([]) is none
  expect Sky.of([Column { air: [:dry], plot: :sand }, Column { air: [], plot: :sand }]) is none
}
