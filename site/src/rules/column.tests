fn over_sand(take air: List<Cell>) -> Column { Column { air, plot: :sand } }

test "a drop passes through damp air, and dampens the first dry cell" {
  var column = over_sand([:cloud(3), :damp, :dry, :dry])
  expect column.rain() == [Drop { from: 0, to: 2 }]
  expect column == over_sand([:cloud(2), :damp, :damp, :dry])
}

test "a drop that meets no dry cell lands" {
  var column = over_sand([:dry, :cloud(1), :damp])
  expect column.rain() == [Drop { from: 1, to: 3 }]
  expect column.air == [:dry, :dry, :damp] and column.landed == 1
}

test "the lower drop dampens the way for the higher one, which passes through its cloud" {
  var column = over_sand([:cloud(2), :cloud(2), :dry])
  expect column.rain() == [Drop { from: 1, to: 2 }, Drop { from: 0, to: 3 }]
  expect column.air == [:cloud(1), :cloud(1), :damp] and column.landed == 1
}

test "a cloud that has just given its last drop is dry air to the drop above" {
  var column = over_sand([:cloud(2), :cloud(1), :dry])
  expect column.rain() == [Drop { from: 1, to: 2 }, Drop { from: 0, to: 1 }]
  expect column == over_sand([:cloud(1), :damp, :damp])
}

test "cold air gathers two drops into a cloud, which waits for the next shower" {
  var column = over_sand([:cloud(2), :cold(0)])
  _ = column.rain()
  expect column == over_sand([:cloud(1), :cold(1)])
  expect column.rain() == [Drop { from: 0, to: 1 }]
  expect column == over_sand([:dry, :cloud(2)])
  expect column.rain() == [Drop { from: 1, to: 2 }]
}

test "a drop passes through a cloud that formed a moment before" {
  var column = over_sand([:cloud(2), :cloud(2), :cold(1)])
  expect column.rain() == [Drop { from: 1, to: 2 }, Drop { from: 0, to: 3 }]
  expect column.air == [:cloud(1), :cloud(1), :cloud(2)] and column.landed == 1
}

test "nothing falls from a sky without clouds" {
  var column = over_sand([:damp, :cold(1), :dry])
  expect column.rain().is_empty()
  expect column == over_sand([:damp, :cold(1), :dry])
}
