// What the browser keeps between visits.
import storage
import ./rules/scores { Scores, read_scores }
import ./rules/session { Session }

live saved_scores = storage.slot("scores", Scores(), from_text: read_scores)
live saved_muting = storage.slot("muted", false)

pub live scores = @saved_scores.value
pub live is_muted = @saved_muting.value

pub fn record_win(session: Session) {
  proved require session.game.position().is_won()

  @saved_scores.change(it => it.record(session))
}

pub fn toggle_sound() { @saved_muting.set(not @is_muted) }
