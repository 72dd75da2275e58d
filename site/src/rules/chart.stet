// A sky as a small drawing in text, with a line for each layer and then one for the ground.
//
//     Air      .  dry     ~  damp     o  cold     *  cold, with one drop     1 to 9  a cloud's drops
//     Ground   _  sand    H  hay      1 to 3  a garden, and the drops that it needs
import ./cell { Cell, CloudWater }
import ./column { Column, Need, Plot }
import ./sky { Sky }

pub fn read_sky(chart: Str) -> Sky? {
  var lines = chart.lines().map(line => line.bytes.filter(mark => mark != ' '))
  ground = try lines.pop()
  if lines.any(line => line.size != ground.size) { return none }

  var columns = List<Column>()
  for x, mark in ground {
    var air = List<Cell>()
    for line in lines { air.push(try read_cell(line[x])) }

    columns.push(Column { air, plot: try read_plot(mark) })
  }

  Sky.of(columns)
}

pub fn read_cell(mark: u8) -> Cell? {
  match mark {
    '.' => :dry
    '~' => :damp
    'o' => :cold(0)
    '*' => :cold(1)
    else => :cloud(try CloudWater.of(try mark.to_digit(10)))
  }
}

pub fn read_plot(mark: u8) -> Plot? {
  match mark {
    '_' => :sand
    'H' => :hay
    else => :garden(try Need.of(try mark.to_digit(10)))
  }
}

// Writes no spaces, and leaves out any drops that have landed.
pub fn write_chart(sky: Sky) -> Text {
  var chart = ""
  for layer in 0..sky.layers {
    for column in sky.columns { chart.add(cell_mark(column.air[layer])) }

    chart.add("\n")
  }

  for column in sky.columns { chart.add(plot_mark(column.plot)) }

  chart
}

fn cell_mark(cell: Cell) -> Text {
  match cell {
    :dry => "."
    :damp => "~"
    :cold(gathered) => if gathered == 0 { "o" } else { "*" }
    :cloud(drops) => "{drops}"
  }
}

fn plot_mark(plot: Plot) -> Text {
  match plot {
    :sand => "_"
    :hay => "H"
    :garden(need) => "{need}"
  }
}
