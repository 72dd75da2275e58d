import ../rules/solver { shortest_route }

test "every level can be won in its par, and in no fewer moves" {
  level = levels[each(0..levels.size)]
  expect level.start().outcome() == :playing
  expect shortest_route(level.start())?.size == level.par
}

test "no two levels share a title, since scores are saved by it" {
  expect Set.of(levels.map(level => level.title)).size == levels.size
}

test "par earns three stars, one more move earns two, and any other win earns one" {
  level = levels[1]
  expect level.par == 3
  expect [3, 4, 5, 9].map(moves => level.stars_for(moves)) == [3, 2, 1, 1]
}
