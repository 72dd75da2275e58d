// What the browser keeps between visits.
import storage
import ./levels/visit { KeptGame }
import ./made/shelf { Entry, merge_shelves, read_shelf, shelve, unshelve }
import ./rules/level { Level }
import ./rules/scores { Scores, read_scores }
import ./rules/session { Session }

live saved_scores = storage.slot("scores", Scores(), from_text: read_scores)
live saved_muting = storage.slot("muted", false)

// These are saved again and again, so a notice that storage is full would never go away.
live saved_game = storage.slot<KeptGame?>("game", none, shows_notice: false)
live saved_shelf = storage.slot("skies", List<Entry>(), from_text: read_shelf, shows_notice: false)

// A slot whose save has failed stops following storage, and its `change` may never save again. So
// these two, which never save, say what's there, and what this tab couldn't save waits beside them.
live stored_scores = storage.slot("scores", Scores(), from_text: read_scores)

live stored_shelf =
  storage.slot("skies", List<Entry>(), from_text: read_shelf, on.outside_change: catch_up())

// This tab's list, and the stored one that it was made from.
data UnsavedShelf { entries: List<Entry>, base: List<Entry> }

var unsaved_wins = Scores()
var unsaved_shelf: UnsavedShelf? = none

pub live scores = @stored_scores.value.merged(@unsaved_wins)
pub live is_muted = @saved_muting.value
pub live kept_game = @saved_game.value
pub live shelf = @unsaved_shelf?.entries else @stored_shelf.value

pub fn record_win(session: Session) {
  proved require session.game.position().is_won()

  @unsaved_wins.record(session)
  @stored_scores.read_again()
  @saved_scores.set(@scores)
  if not @saved_scores.has_failed { @unsaved_wins = Scores() }
}

pub fn keep_game(session: Session) { @saved_game.set(KeptGame.of(session)) }

// The earlier copy goes first, so that it can't come back without its hint if storage is full.
pub fn keep_hinted_game(session: Session) {
  _ = Storage.set(:local, "game", none)
  keep_game(session)
}

pub fn list_sky(level: Level) { change_shelf((edit entries) => shelve(edit entries, level)) }

pub fn forget_sky(chart: Str) {
  change_shelf((edit entries) => unshelve(edit entries, chart))

  // The removal needs no room, so it needn't wait for the skies that do.
  var stored = copy @unsaved_shelf?.base else return
  unshelve(edit stored, chart)
  @saved_shelf.set(stored)
}

fn change_shelf(change: fn(edit List<Entry>)) {
  @stored_shelf.read_again()
  var entries = @shelf
  change(edit entries)
  @saved_shelf.set(entries)
  @unsaved_shelf = if @saved_shelf.has_failed {
    UnsavedShelf { entries, base: @stored_shelf.value }
  } else {
    none
  }
}

// Takes in what another tab has done, so that saving this tab's list won't undo it.
fn catch_up() {
  unsaved = @unsaved_shelf else return
  stored = @stored_shelf.value
  @unsaved_shelf = UnsavedShelf {
    entries: merge_shelves(unsaved.base, unsaved.entries, stored),
    base: stored,
  }
}

pub fn toggle_sound() { @saved_muting.set(not @is_muted) }
