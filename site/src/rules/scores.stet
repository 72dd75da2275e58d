// The fewest moves in which the player has won each level, by its title.
import json { Json }
import ./level { Level }

pub data Scores { best: Map<Text, Int> = Map() }
Scores is Json

pub fn Scores.record(edit self, title: Str, moves: Int) {
  claim @best.get(title) == min(moves, (old @best).get(title) else moves)
  claim every other: Text { other == title or @best.get(other) == (old @best).get(other) }

  @best[title] = min(moves, @best.get(title) else moves)
}

// A level that hasn't been won has no stars.
pub fn Scores.stars(self, level: Level) -> Int {
  claim result == if @best.get(level.title) is some(moves) { level.stars_for(moves) } else { 0 }

  level.stars_for(@best.get(level.title) else return 0)
}
