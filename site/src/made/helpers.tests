// The skies that tests make. verdict.tests checks what's said of each here.
import ../rules/helpers as rules { chart_of }
import ../rules/level { Level }
import ./design { Design }
import ./grid { Grid }

// 1L 1R 2R 2L wins this in par.
pub const par_four = with_cloud_of(5)

// The same, but its cloud is too small to wet the way down and still water the garden.
pub const unwinnable = with_cloud_of(3)

// 1L 1R 2R wins each of these in par.
pub const par_three = ". . 5 . . / . . . . . / _ H 1 H _"
pub const hayless = ". . 3 . . / . . . . . / _ _ 1 _ _"

// The cells of the first level, which 3R wins.
pub const first_drop = ". . 3 . . / . . ~ . . / . ~ . . . / _ _ 1 _ _"

pub const too_big =
  "9 9 9 . . . / . . o . . . / . o . . ~ . / . . . o . . / ~ . . . . . / 3 _ 3 _ 3 3"

// With 4 to 9 drops, each is a different sky whose par is 4.
pub fn with_cloud_of(drops: Int) -> Text { ". . {drops} . . / . . . . . / . . . . . / _ H 1 H _" }

pub fn grid_of(rows: Str) -> Grid { Grid.read(chart_of(rows)) else panic("not a grid") }

pub fn made_level(name: Str, rows: Str) -> Level {
  Design { name, chart: chart_of(rows) }.level() else panic("it can't be played")
}
