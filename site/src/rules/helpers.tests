import ./chart { read_sky }
import ./sky { Move, Sky }

// A chart on one line, with slashes between its rows.
pub fn sky_of(rows: Str) -> Sky { read_sky(rows.replace("/", "\n")) else panic("bad chart") }

pub fn left(layer: Size) -> Move { Move { layer, direction: :left } }
pub fn right(layer: Size) -> Move { Move { layer, direction: :right } }
