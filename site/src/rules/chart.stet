// Reads a sky from a small drawing in text, with a line for each layer and then one for the ground.
//
//     Air      .  dry     ~  damp     o  cold     *  cold, with one drop     1 to 9  a cloud's drops
//     Ground   _  sand    H  hay      1 to 3  a garden, and the drops that it needs
import ./cell { Cell, CloudWater }
import ./column { Column, Need, Plot }
import ./sky { Sky }

pub fn read_sky(chart: Str) -> Sky? {
  var lines = chart.lines().map(line => line.bytes.filter(mark => mark != ' '))
  ground = try lines.pop()
  if lines.any(line => line.size != ground.size) { return none }

  var columns = List<Column>()
  for x, mark in ground {
    var air = List<Cell>()
    for line in lines { air.push(try read_cell(line[x])) }

    columns.push(Column { air, plot: try read_plot(mark) })
  }

  Sky.of(columns)
}

fn read_cell(mark: u8) -> Cell? {
  match mark {
    '.' => :dry
    '~' => :damp
    'o' => :cold(0)
    '*' => :cold(1)
    else => :cloud(try CloudWater.of(try mark.to_digit(10)))
  }
}

fn read_plot(mark: u8) -> Plot? {
  match mark {
    '_' => :sand
    'H' => :hay
    else => :garden(try Need.of(try mark.to_digit(10)))
  }
}
