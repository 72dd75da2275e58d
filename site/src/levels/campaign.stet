// All the levels, in the order that they're played.
import ../rules/level { Level }
import ../rules/scores { Scores }
import ./afternoon
import ./evening
import ./morning

pub const levels: List<Level> = morning.levels + afternoon.levels + evening.levels

// Returns none for the last level, and for one that isn't in the list.
pub fn after(level: Level) -> Level? { levels.get((try levels.find(level)) + 1) }

// Where a visit with no game to go back to starts. That's the first level if all have been won.
pub fn first_unwon(scores: Scores) -> Level {
  claim any at, level in levels {
    result == level
      and if scores.best.has(level.id()) {
        at == 0 and every other in levels { scores.best.has(other.id()) }
      } else {
        every earlier in levels[..at] { scores.best.has(earlier.id()) }
      }
  }

  levels.first_where(level => scores.stars(level) == 0) else levels[0]
}
