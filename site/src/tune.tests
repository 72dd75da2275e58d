import ./rules/helpers { left, sky_of }

test "each drop sounds as it stops, and only a win has a fanfare" {
  var sky = sky_of("2 2 . / ~ . . / . . . / 1 _ _")
  turn = Turn { slid: sky.slid(left(2)), showers: sky.play(left(2)) }
  notes = tune_for(turn, :playing)
  expect notes.map(note => note.pitch) == [880.0, 784.0]
  expect notes.map(note => note.at.round_to(2)) == [0.6, 0.75]
  expect tune_for(turn, :watered).size == 7 and tune_for(turn, :hay_spoiled).size == 2
}
