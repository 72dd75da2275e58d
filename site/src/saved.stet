// What the browser keeps between visits.
import storage
import ./rules/scores { Scores }

live saved_scores = storage.slot("scores", Scores {})

pub live scores = @saved_scores.value

pub fn record_win(title: Str, moves: Int) { @saved_scores.change(it => it.record(title, moves)) }
