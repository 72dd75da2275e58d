import ../rules/solver { shortest_route }

test "every level can be won in its par, and in no fewer moves" {
  level = levels[each(0..levels.size)]
  expect level.start().outcome() == :playing
  expect shortest_route(level.start())?.size == level.par
}

test "no two levels share a title, since scores are saved by it" {
  expect Set.of(levels.map(level => level.title)).size == levels.size
}
