// A move as the player sees it, spread over a second or so. The rules have already decided all that
// happens, and this only says when. Times are in seconds from the start of the move.
import ./rules/cell { Cell }
import ./rules/column { Drop }
import ./rules/sky { Sky }

pub const slide_time = 0.22

// How long a cell takes to change its look, and a drop to soak into the ground.
pub const soak_time = 0.5

// `slid` is the sky between the slide and the rain, and `showers` has each column's drops.
pub data Turn { slid: Sky, showers: List<List<Drop>> }

// A cell that's changing from one thing to another, where `blend` goes from 0 to 1.
pub data Change { was: Cell, now: Cell, blend: F64 = 1.0 }

// All drops leave together and speed up alike. So of two that pass a cell, the lower gets there
// first, just as the rules settle them.
pub fn layers_fallen(time: F64) -> F64 { 7.0 * max(time - slide_time, 0.0).powi(2) }

pub fn arrival(drop: Drop) -> F64 { slide_time + (F64(drop.to - drop.from) / 7.0).sqrt() }

pub fn Turn.length(self) -> F64 {
  arrivals = @showers.flat_map(drops => drops.map(drop => arrival(drop)))
  (arrivals.max() else slide_time) + soak_time
}

pub fn Turn.cell_at(self, column: Size, layer: Size, time: F64) -> Change {
  cell = @slid.columns[column].air[layer]
  var change = Change { was: cell, now: cell }
  if cell.is_cloud() and time >= slide_time {
    change = Change { was: cell, now: cell.after_raining(), blend: soaked(time - slide_time) }
  }

  for drop in @showers[column] {
    if drop.to != layer or time < arrival(drop) { continue }
    blend = soaked(time - arrival(drop))
    change = Change { was: change.now, now: change.now.after_absorbing(), blend }
  }

  change
}

// The drops on a column's plot, with a fraction for one that's still soaking in.
pub fn Turn.landed_at(self, column: Size, time: F64) -> F64 {
  var landed = F64(@slid.columns[column].landed)
  for drop in @showers[column] {
    if drop.to == @slid.layers { landed += soaked(time - arrival(drop)) }
  }

  landed
}

fn soaked(time: F64) -> F64 { (time / soak_time).clamp(0.0, 1.0) }

pub fn duration_of(seconds: F64) -> Duration {
  Duration.from_ms((seconds * 1000.0).to_int_clamped(0, 60_000))
}
