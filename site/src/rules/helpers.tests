// Tests write a sky on one line, with slashes between its rows.
import ./chart { read_sky }
import ./level { Level }
import ./sky { Move, Sky }

// The chart that the maker would write for these rows.
pub fn chart_of(rows: Str) -> Text { rows.replace(" ", "").replace("/", "\n") }

pub fn sky_of(rows: Str) -> Sky { read_sky(chart_of(rows)) else panic("bad chart") }

// Its par is 1, whatever the sky really takes.
pub fn level_of(title: Str, rows: Str) -> Level {
  Level { title, note: "", hour: :morning, par: 1, chart: chart_of(rows) }
}

pub fn left(layer: Size) -> Move { Move { layer, direction: :left } }
pub fn right(layer: Size) -> Move { Move { layer, direction: :right } }
