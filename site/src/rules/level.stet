// A puzzle to play, and the stars that a win earns.
import ./chart { read_sky }
import ./game { Game }

pub table Hour | title: Str {
  morning      | "Morning"
  afternoon    | "Afternoon"
  evening      | "Evening"
}

// `par` is the fewest moves that win. Best scores are saved by title, so a new chart needs a new
// one.
pub data Level { title: Text, note: Text, hour: Hour, par: Size, chart: Text }

pub fn Level.start(self) -> Game {
  Game(read_sky(@chart) else panic("a level's chart can't be read"))
}

pub fn Level.stars_for(self, moves: Int) -> Int {
  if moves <= @par { 3 } else if moves == @par + 1 { 2 } else { 1 }
}
