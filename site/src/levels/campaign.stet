// All the levels, in the order that they're played.
import ../rules/level { Level }
import ./afternoon
import ./evening
import ./morning

pub const levels: List<Level> = morning.levels + afternoon.levels + evening.levels
