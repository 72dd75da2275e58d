// What the browser keeps between visits.
import storage
import ./levels/visit { KeptGame }
import ./made/shelf { Entry, read_shelf, shelve, unshelve }
import ./rules/level { Level }
import ./rules/scores { Scores, read_scores }
import ./rules/session { Session }

live saved_scores = storage.slot("scores", Scores(), from_text: read_scores)
live saved_muting = storage.slot("muted", false)

// These are saved again and again, so a notice that storage is full would never go away.
live saved_game = storage.slot<KeptGame?>("game", none, shows_notice: false)
live saved_shelf = storage.slot("skies", List<Entry>(), from_text: read_shelf, shows_notice: false)

pub live scores = @saved_scores.value
pub live is_muted = @saved_muting.value
pub live kept_game = @saved_game.value
pub live shelf = @saved_shelf.value

pub fn record_win(session: Session) {
  proved require session.game.position().is_won()

  @saved_scores.change(it => it.record(session))
}

pub fn keep_game(session: Session) { @saved_game.set(KeptGame.of(session)) }

// The earlier copy goes first, so that it can't come back without its hint if storage is full.
pub fn keep_hinted_game(session: Session) {
  _ = Storage.set(:local, "game", none)
  keep_game(session)
}

pub fn list_sky(level: Level) { @saved_shelf.change(it => shelve(edit it, level)) }

pub fn forget_sky(chart: Str) { @saved_shelf.change(it => unshelve(edit it, chart)) }

pub fn toggle_sound() { @saved_muting.set(not @is_muted) }
