fn date_of(text: Str) -> Date { Date.parse(text) else panic("not a date") }

test "each day's sky takes at least five moves, and can be won in its par" {
  start = date_of(each("1969-12-20", "2027-01-01", "2400-02-15"))
  level = daily_level(start.plus_days(each(0..30)) else panic("not a date"))
  var game = level.start()
  for move in shortest_route(game) else [] { _ = game.play(move) }

  expect game.outcome() == :watered and game.moves.size == level.par and level.par >= 5
}

test "a date always gives the same sky, and the next day gives another" {
  today = daily_level(date_of("2027-03-01"))
  expect daily_level(date_of("2027-03-01")) == today
  tomorrow = daily_level(date_of("2027-03-02"))
  expect tomorrow.chart != today.chart and tomorrow.title != today.title
}
