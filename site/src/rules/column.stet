// One column of the sky with the plot beneath it, and how rain falls through it.
import ./cell { Cell }

pub type Need = Int where 1 <= it <= 3
pub type Plot = sand | hay | garden(need: Need)

// The air is listed from the top layer down, and `landed` counts the drops on the plot.
pub data Column { air: List<Cell>, plot: Plot, landed: Size = 0 }

// A drop fell from one layer and stopped in another. The ground counts as the layer after the last.
pub data Drop { from: Size, to: Size }

pub fn Column.water(self) -> Int { @air.sum(cell => cell.water()) + @landed }

// How many more drops the plot needs.
pub fn Column.thirst(self) -> Int {
  if @plot is :garden(need) { max(need - @landed, 0) } else { 0 }
}

pub fn Column.has_wet_hay(self) -> Bool { @plot == :hay and @landed > 0 }

// Every cloud lets one drop fall. Returns the drops in the order that they were settled.
pub fn Column.rain(edit self) -> List<Drop> {
  claim @water() == old @water()
  claim @plot == old @plot and @air.size == old @air.size
  claim is_shower(old @air, result)
  claim every layer, cell in old @air { @air[layer] == after_shower(cell, caught(result, layer)) }
  claim @landed == old @landed + caught(result, @air.size)

  var drops = List<Drop>()

  // Going upward settles the lower drops first. It also makes a new cloud wait, since one can only
  // form in a layer that has had its turn.
  for from in reverse 0..@air.size {
    invariant @water() == old @water()
    invariant comes_from_clouds(old @air, drops, from)
    invariant is_lowest_first(drops) and stops_where_dry(old @air, drops)
    invariant every layer, cell in old @air {
      @air[layer] == if layer < from { cell } else { after_shower(cell, caught(drops, layer)) }
    }

    invariant @landed == old @landed + caught(drops, @air.size)

    if not @air[from].is_cloud() { continue }
    @air[from] = @air[from].after_raining()
    to = first_dry_beneath(@air, from)
    if to < @air.size { @air[to] = @air[to].after_absorbing() } else { @landed += 1 }
    drops.push(Drop { from, to })
  }

  drops
}

fn first_dry_beneath(air: [Cell], from: Size) -> Size {
  require from < air.size
  claim from < result <= air.size
  claim result == air.size or air[result].is_dry()
  claim every layer in from + 1..result { not air[layer].is_dry() }

  for layer in from + 1..air.size {
    if air[layer].is_dry() { return layer }
  }

  air.size
}

// The rest of this file states the rules of rain a second way, by counting drops, for the claims
// above. It shares no helper or constant with the code.

// Whether these are just the drops that should fall from this air, in order, each to its right
// place.
pub spec fn is_shower(air: [Cell], drops: [Drop]) -> Bool {
  comes_from_clouds(air, drops, 0) and is_lowest_first(drops) and stops_where_dry(air, drops)
}

// From the layer `top` down, each cloud that was there before the rain gives one drop. Nothing else
// gives any, so nor does a cloud that forms on the way.
spec fn comes_from_clouds(air: [Cell], drops: [Drop], top: Int) -> Bool {
  (every drop in drops { top <= drop.from < drop.to <= air.size })
    and every layer in top..air.size {
      drops.count(drop => drop.from == layer) == if air[layer] is :cloud(_) { 1 } else { 0 }
    }
}

spec fn is_lowest_first(drops: [Drop]) -> Bool {
  every i in 1..drops.size { drops[i - 1].from > drops[i].from }
}

// A drop passes only cells that earlier drops have left no room in, and stops in one that has room.
pub spec fn stops_where_dry(air: [Cell], drops: [Drop]) -> Bool {
  every i, drop in drops {
    every layer, cell in air {
      if drop.from < layer <= drop.to {
        (caught(drops[..i], layer) < room(cell)) == (layer == drop.to)
      }
    }
  }
}

pub spec fn caught(drops: [Drop], layer: Int) -> Int { drops.count(drop => drop.to == layer) }

// How many drops a cell can absorb in one shower. A cloud on its last drop turns to dry air first.
pub spec fn room(cell: Cell) -> Int {
  match cell {
    :dry | :cloud(1) => 1
    :cold(gathered) => 2 - gathered
    :damp | :cloud(_) => 0
  }
}

pub spec fn after_shower(cell: Cell, absorbed: Int) -> Cell {
  match cell {
    :dry | :cloud(1) => if absorbed == 0 { :dry } else { :damp }
    :damp => :damp
    :cloud(drops) => :cloud(drops - 1)
    :cold(_) if absorbed >= room(cell) => :cloud(2)
    :cold(gathered) => :cold(gathered + max(absorbed, 0))
  }
}
