// Each sky's best score, which all tabs add to.
import storage
import ../rules/scores { Scores, read_scores }
import ../rules/session { Session }

const key = "scores"

// A slot whose save has failed stops following storage, and its `change` may never save again. So
// one slot only reads, another only writes, and what couldn't be written waits in `unsaved`.
live reader = storage.slot(key, Scores(), from_text: read_scores)
live writer = storage.slot(key, Scores(), from_text: read_scores)

// Scores only get better, so these can be joined to whatever another tab has saved.
var unsaved = Scores()

pub live value = @reader.value.merged(@unsaved)

pub fn record_win(session: Session) {
  proved require session.game.position().is_won()

  @unsaved.record(session)
  @reader.read_again()
  @writer.set(@value)
  if not @writer.has_failed { @unsaved = Scores() }
}
