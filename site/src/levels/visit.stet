// The game that's kept between visits, and which game a visit, a link and a choice each open on.
import json { Json }
import ../made/design { Design }
import ../rules/level { Level }
import ../rules/scores { Scores }
import ../rules/session { Session }
import ../rules/sky { Move }
import ./campaign
import ./daily { daily_level, date_in_title }

// The sky as it stands isn't kept, so whatever is read back has to be played by the rules. Only a
// made level has a `chart`, which is its start.
pub data KeptGame is Json {
  title: Text,
  moves: List<Move>,
  chart: Text? = none,
  is_hinted: Bool = false,
}

pub fn KeptGame.of(session: Session) -> KeptGame {
  claim result.title == session.level.title and result.moves == session.game.moves
  claim result.chart == if session.level.is_made { some(session.level.chart) } else { none }
  claim result.is_hinted == session.is_hinted

  chart = if session.level.is_made { some(session.level.chart) } else { none }
  KeptGame {
    title: session.level.title,
    moves: session.game.moves,
    chart,
    is_hinted: session.is_hinted,
  }
}

fn KeptGame.level(self) -> Level? {
  claim if result is some(level) {
    level.title == @title and @chart == if level.is_made { some(level.chart) } else { none }
  }

  if @chart is some(chart) { Design { name: @title, chart }.level() } else { level_titled(@title) }
}

pub fn opening(kept: KeptGame?, scores: Scores) -> Session {
  claim if kept is some(game) and game.level() is some(level) and level.can_resume(game.moves) {
    result.level == level and result.game.moves == game.moves and result.is_hinted == game.is_hinted
  } else {
    result.level == campaign.first_unwon(scores)
      and result.game.moves.is_empty()
      and not result.is_hinted
  }

  claim result.hint is none

  // A visit can't open on a win that nobody has just played.
  claim result.game.moves.is_empty() or not result.game.position().is_won()

  if kept is some(game) and game.level() is some(level) {
    if Session.resumed(level, game.moves, game.is_hinted) is some(session) { return session }
  }

  Session(campaign.first_unwon(scores))
}

// A link carries on the kept game, if that's unfinished and in the same made sky, under any name.
pub fn after_link(game: KeptGame?, level: Level) -> Session {
  proved require not level.is_made or level.has_true_par()
  claim result.level == level and result.hint is none
  claim if level.is_made
      and game is some(earlier)
      and earlier.chart == level.chart
      and level.is_open_after(earlier.moves) {
    result.game.moves == earlier.moves and result.is_hinted == earlier.is_hinted
  } else {
    result.game.moves.is_empty() and not result.is_hinted
  }

  if level.is_made and game is some(earlier) and earlier.chart == level.chart {
    carrying_on(level, earlier.moves, earlier.is_hinted)
  } else {
    Session(level)
  }
}

// A choice does the same with the game that's open in the tab.
pub fn after_choice(earlier: Session, level: Level) -> Session {
  proved require not level.is_made or level.has_true_par()
  claim result.level == level and result.hint is none
  claim if level.is_made
      and earlier.level.is_made
      and earlier.level.chart == level.chart
      and earlier.game.position().is_open() {
    result.game.moves == earlier.game.moves and result.is_hinted == earlier.is_hinted
  } else {
    result.game.moves.is_empty() and not result.is_hinted
  }

  if level.is_made and earlier.level.is_made and earlier.level.chart == level.chart {
    carrying_on(level, earlier.game.moves, earlier.is_hinted)
  } else {
    Session(level)
  }
}

// Starts afresh unless the rules allow these moves, and they leave the game unfinished.
fn carrying_on(level: Level, moves: [Move], is_hinted: Bool) -> Session {
  proved require not level.is_made or level.has_true_par()

  session = Session.resumed(level, moves, is_hinted) else return Session(level)
  if session.game.outcome() == :playing { session } else { Session(level) }
}

fn level_titled(title: Str) -> Level? {
  claim if result is some(level) { level.title == title and not level.is_made }

  if date_in_title(title) is some(date) { return daily_level(date) }
  campaign.levels.first_where(level => level.title == title)
}
