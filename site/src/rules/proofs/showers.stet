// Why the drops that `Column.rain` settles one by one leave the strip that `Strip.rained`
// describes.
import ../cell { Cell }
import ../column { Column, Drop, caught, is_shower, room, stops_where_dry }
import ../position { position_of, reaching, strip_of }
import ../sky { Move, Sky, has_rained }

pub proof fn follows_position(before: Sky, move: Move, showers: [List<Drop>], after: Sky) {
  require move.layer < before.layers and after.layers == before.layers
  require after.columns.size == before.columns.size and showers.size == before.columns.size
  require every x, column in before.slid(move).columns {
    has_rained(column, showers[x], after.columns[x])
  }

  claim position_of(after) == position_of(before).slid(move).rained()

  slid = before.slid(move)
  prove position_of(slid) == position_of(before).slid(move)
  prove every x, column in slid.columns {
    strip_of(after.columns[x]) == strip_of(column).rained()
  } by {
    follows_strip(column, showers[x], after.columns[x])
  }
}

proof fn follows_strip(before: Column, drops: [Drop], after: Column) {
  require after.air.size == before.air.size and has_rained(before, drops, after)
  claim strip_of(after) == strip_of(before).rained()

  prove every y, cell in before.air {
    caught(drops, y) == min(reaching(before.air, y), room(cell))
  } by {
    fills_up(before.air, drops, drops.size, y)
  }

  counts_reaching(before.air, drops, before.air.size)
}

// How many of the drops got as far as a layer.
spec fn passing(drops: [Drop], layer: Int) -> Int {
  drops.count(drop => drop.from < layer <= drop.to)
}

proof fn counts_reaching(air: [Cell], drops: [Drop], layer: Int) {
  require is_shower(air, drops) and 0 <= layer <= air.size
  decreases layer
  claim passing(drops, layer) == reaching(air, layer)

  if layer > 0 {
    counts_reaching(air, drops, layer - 1)
    fills_up(air, drops, drops.size, layer - 1)
    passes_on(drops, layer - 1)
  }
}

// A cell keeps the drops that reach it, until it has no more room.
proof fn fills_up(air: [Cell], drops: [Drop], settled: Int, layer: Int) {
  require stops_where_dry(air, drops) and every drop in drops { drop.from < drop.to }
  require 0 <= settled <= drops.size and 0 <= layer < air.size
  decreases settled
  claim caught(drops[..settled], layer) == min(passing(drops[..settled], layer), room(air[layer]))

  if settled > 0 { fills_up(air, drops, settled - 1, layer) }
}

proof fn passes_on(drops: [Drop], layer: Int) {
  require every drop in drops { drop.from < drop.to }
  claim passing(drops, layer + 1)
    == passing(drops, layer) - caught(drops, layer) + drops.count(drop => drop.from == layer)
}
