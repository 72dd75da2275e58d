import ../rules/level { Level }
import ./design { Design }
import ./grid { Grid }

// The ticket's sky A, whose par is 4.
pub const sky_a = ". . 5 . . / . . . . . / . . . . . / _ H 1 H _"

// Two smaller ones, which are won in par by 1L 1R 2R.
pub const sky_b = ". . 5 . . / . . . . . / _ H 1 H _"
pub const sky_c = ". . 3 . . / . . . . . / _ _ 1 _ _"

// A chart as the maker writes it, from one that's on a line with slashes between its rows.
pub fn chart_of(rows: Str) -> Text { rows.replace(" ", "").replace("/", "\n") }

pub fn grid_of(rows: Str) -> Grid { Grid.read(chart_of(rows)) else panic("not a grid") }

pub fn made_level(name: Str, rows: Str) -> Level {
  Design { name, chart: chart_of(rows) }.level() else panic("it can't be played")
}
