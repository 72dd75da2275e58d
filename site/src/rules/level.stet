// A puzzle to play, and the stars that a win earns.
import ./chart { read_sky }
import ./game { Game }
import ./position { position_of }
import ./sky { Move }

pub table Hour | title: Str {
  morning      | "Morning"
  afternoon    | "Afternoon"
  evening      | "Evening"
}

// `par` is the fewest moves that win. Unless a player made the level, its best score is saved by
// its title, so a new chart needs a new one.
pub data Level {
  title: Text,
  note: Text,
  hour: Hour,
  par: Size,
  chart: Text,
  is_made: Bool = false,
} where is_made or not title.starts_with("made:")

// What tells one level from another, and what its score is saved under.
pub fn Level.id(self) -> Text {
  if @is_made { made_id(@chart) } else { @title }
}

pub fn made_id(chart: Str) -> Text { "made:{chart}" }

pub fn Level.start(self) -> Game {
  claim read_sky(@chart) == result.sky and result.moves.is_empty()

  Game(read_sky(@chart) else panic("a level's chart can't be read"))
}

// Whether the level can be won in its par, and in no fewer moves.
pub spec fn Level.has_true_par(self) -> Bool {
  read_sky(@chart) is some(sky) and position_of(sky).takes(@par)
}

// Whether the rules allow each of these moves in turn, and they haven't won.
pub spec fn Level.can_resume(self, moves: [Move]) -> Bool {
  read_sky(@chart) is some(sky)
    and position_of(sky).allows_all(moves)
    and not position_of(sky).after_all(moves).is_won()
}

// Whether the rules allow each of these moves in turn, and another after them.
pub spec fn Level.is_open_after(self, moves: [Move]) -> Bool {
  read_sky(@chart) is some(sky)
    and position_of(sky).allows_all(moves)
    and position_of(sky).after_all(moves).is_open()
}

pub fn Level.stars_for(self, score: Int) -> Int {
  claim 1 <= result <= 3
  claim (result == 3) == (score <= @par) and (result == 2) == (score == @par + 1)

  stars_at_par(@par, score)
}

pub fn stars_at_par(par: Size, score: Int) -> Int {
  if score <= par { 3 } else if score == par + 1 { 2 } else { 1 }
}
