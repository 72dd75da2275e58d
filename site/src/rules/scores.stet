// The lowest score with which the player has won each level, by its id.
import json { Json, RawJson }
import ./level { Level }
import ./session { Session }

// No other file can write a score, so each one comes by way of `record` or `read_scores`.
pub type Scores { pub readonly best: Map<Text, Int> = Map() }
pub Scores is Json

pub fn Scores.new() -> Scores {
  claim result.best.is_empty()

  Scores {}
}

// Saved scores, before their entries have been read.
data Entries is Json { best: Map<Text, RawJson> = Map() }

// Returns none if the text isn't a list of scores. An entry that isn't a whole number is left out.
pub fn read_scores(text: Str) -> Scores? {
  claim if json.try_decode<Scores>(text) is some(intact) { result == intact }
  claim if json.try_decode<Scores>(text) is none {
    if json.try_decode<Entries>(text) is some(entries) {
      result is some(scores) and every title: Text {
        scores.best.get(title)
          == if entries.best.get(title) is some(entry) { whole_number(entry.text()) } else { none }
      }
    } else {
      result is none
    }
  }

  if json.try_decode<Scores>(text) is some(intact) { return intact }
  entries = try json.try_decode<Entries>(text)
  var scores = Scores()
  for title, entry in entries.best {
    invariant every other: Text {
      scores.best.get(other)
        == if not _rest.has(other) and entries.best.get(other) is some(done) {
          whole_number(done.text())
        } else {
          none
        }
    }

    if whole_number(entry.text()) is some(score) { scores.best[title] = score }
  }

  scores
}

// One such as 1e1 counts too. So does one that's too large for an Int, which earns the same stars
// as the nearest Int.
fn whole_number(text: Str) -> Int? {
  if json.try_decode<Int>(text) is some(exact) { return exact }
  number = try json.try_decode<F64>(text)
  if number.is_finite() and number == number.floor() { number.to_int_clamped() } else { none }
}

// Keeps the session's score for its level, if it has been won and that's the best so far.
pub fn Scores.record(edit self, session: Session) {
  spec id = session.level.id()
  spec moves = session.game.moves.size
  spec par = session.level.par
  spec counted = if session.is_hinted and moves <= par { par + 1 } else { moves }
  spec stars_before = (old self).stars(session.level)

  // The rule: a win leaves its level the lower of two scores, and nothing else changes.
  claim if session.game.position().is_won() {
    @best.get(id) == min(counted, (old @best).get(id) else counted)
      and every other: Text { other == id or @best.get(other) == (old @best).get(other) }
  } else {
    identical(self, old self)
  }

  // The rest follow from it, and say in stars what a player relies on. They'd catch a wrong rule.
  // A win's sky gets the stars on its card, unless it had more, and a hint never brings a third.
  claim if session.game.position().is_won() {
    @stars(session.level) == max(stars_before, session.stars())
      and if session.is_hinted { @stars(session.level) <= max(stars_before, 2) }
  }

  // No sky loses a star, and no other sky gains one, whatever the two are called.
  claim every level: Level {
    @stars(level) >= (old self).stars(level)
      and (is_same_sky(level, session.level) or @stars(level) == (old self).stars(level))
  }

  if session.game.outcome() != :watered { return }
  score = session.score()
  @best[session.level.id()] = min(score, @best.get(session.level.id()) else score)
}

// Each level's better score of the two.
pub fn Scores.merged(self, other: Scores) -> Scores {
  claim every id: Text {
    result.best.get(id) == match (@best.get(id), other.best.get(id)) {
      (some(one), some(another)) => some(min(one, another))
      (one, none) => one
      (none, another) => another
    }
  }

  // No star is lost, and none is made up.
  claim every level: Level {
    result.stars(level) == max(@stars(level), other.stars(level))
  }

  var best = @best
  for id, score in other.best { best[id] = min(score, best.get(id) else score) }

  Scores { best }
}

spec fn is_same_sky(one: Level, other: Level) -> Bool {
  one.is_made == other.is_made
    and if one.is_made { one.chart == other.chart } else { one.title == other.title }
}

// A level that hasn't been won has no stars.
pub fn Scores.stars(self, level: Level) -> Int {
  claim result == if @best.get(level.id()) is some(score) { level.stars_for(score) } else { 0 }

  level.stars_for(@best.get(level.id()) else return 0)
}
