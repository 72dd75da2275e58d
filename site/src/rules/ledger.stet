// Counts where the water is, for the page to show.
import ./cell { Cell }
import ./sky { Sky }

pub data Ledger { in_clouds: Int = 0, in_air: Int = 0, on_ground: Int = 0 }

pub fn ledger_of(sky: Sky) -> Ledger {
  claim result.in_clouds + result.in_air + result.on_ground == sky.water
  claim result.on_ground == sky.columns.sum(column => column.landed)
  claim result.in_clouds == sky.columns.sum(column => {
    column.air.sum(cell => if cell is :cloud(drops) { Int(drops) } else { 0 })
  })

  var in_clouds = 0, in_air = 0, on_ground = 0
  for x, column in sky.columns {
    invariant in_clouds + in_air + on_ground == sky.columns[..x].sum(done => done.water())

    (cloud_water, air_water) = water_aloft(column.air)
    in_clouds += cloud_water
    in_air += air_water
    on_ground += column.landed
  }

  Ledger { in_clouds, in_air, on_ground }
}

fn water_aloft(air: [Cell]) -> (Int, Int) {
  var in_clouds = 0, in_air = 0
  for y, cell in air {
    invariant in_clouds + in_air == air[..y].sum(done => done.water())

    if cell.is_cloud() { in_clouds += cell.water() } else { in_air += cell.water() }
  }

  (in_clouds, in_air)
}
