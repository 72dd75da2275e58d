import ./helpers { sky_of }

test "each mark in a chart is read into its place" {
  sky = read_sky("4 ~ o\n. * 1\nH _ 2") else panic("the chart wasn't read")
  expect sky.columns == [
    Column { air: [:cloud(4), :dry], plot: :hay },
    Column { air: [:damp, :cold(1)], plot: :sand },
    Column { air: [:cold(0), :cloud(1)], plot: :garden(2) },
  ]
  expect sky.layers == 2 and sky.water == 7
}

test "spaces in a chart mean nothing, wherever they are" {
  expect read_sky(" 4 ~  o \n .*1 \n H _ 2") == sky_of("4 ~ o / . * 1 / H _ 2")
}

test "a chart that's empty, ragged or has a strange mark is refused" {
  expect read_sky(each("", "1 .\n_", "1\n_ _", "0\n_", "x\n_", ".\n4", ".\n~")) is none
}

test "any sky reads back from the chart that's written for it" (
  drawn: List<(Cell, Cell, Cell, Plot)>,
) {
  columns = drawn.map(it => Column { air: [it.0, it.1, it.2], plot: it.3 })
  sky = Sky.of(columns) else return
  expect read_sky(write_chart(sky)) == sky
}
