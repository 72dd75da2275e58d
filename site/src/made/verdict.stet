// Whether a sky that a player has made can be played.
import ../rules/position { position_of }
import ../rules/searches { fewest_moves, has_more_positions }
import ./grid { Grid }

// A short win is quick to find, but a hint after a bad move may have to search all the rest. So
// this limits every position that can be reached, and not just those on the way to par.
const most_positions = 20_000

pub type Verdict = needs_garden | needs_cloud | too_big | hopeless | par(Size)

pub fn verdict_on(grid: Grid) -> Verdict {
  spec start = position_of(grid.sky)
  spec has_garden = any column in grid.sky.columns { column.plot is :garden(_) }
  claim (result == :needs_garden) == not has_garden
  claim (result == :needs_cloud) == (has_garden and not start.has_clouds())
  claim (result == :too_big)
    == (has_garden and start.has_clouds() and has_more_positions(grid.sky.columns, 20_000))
  claim if result == :hopeless { start.is_hopeless() }
  claim if result is :par(moves) { start.takes(moves) }

  columns = grid.sky.columns
  if not columns.any(column => column.plot is :garden(_)) { return :needs_garden }
  if not columns.any(column => column.air.any(cell => cell.is_cloud())) { return :needs_cloud }
  if has_more_positions(columns, most_positions) { return :too_big }
  :par(fewest_moves(columns) else return :hopeless)
}
