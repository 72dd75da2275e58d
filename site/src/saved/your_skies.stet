// The entries of "Your skies", which all tabs add to and remove from.
import storage
import ../made/entries { Entry, after_adding, after_removing, merge_entries, read_entries }
import ../rules/level { Level }

const key = "skies"

// There are two slots for the same reason as in best_scores.stet. This list is saved whenever a sky
// is opened, so a notice that storage is full would never go away.
live reader =
  storage.slot(key, List<Entry>(), from_text: read_entries, on.outside_change: catch_up())

live writer = storage.slot(key, List<Entry>(), from_text: read_entries, shows_notice: false)

// Unlike a score, an entry can go. To tell which tab added or removed one, this tab's `entries`
// wait with the stored list that they were made from.
data Unsaved { entries: List<Entry>, base: List<Entry> }

var unsaved: Unsaved? = none

pub live value = @unsaved?.entries else @reader.value

pub fn add(level: Level) {
  @reader.read_again()
  _ = save(after_adding(@value, level))
}

// A removal needs no room. So if the entries that are waiting still don't fit, it's saved alone.
pub fn remove(chart: Str) {
  @reader.read_again()
  if not save(after_removing(@value, chart)) { @writer.set(after_removing(@reader.value, chart)) }
}

// Returns false if there's no room for the entries, which then wait in `unsaved`.
fn save(take entries: List<Entry>) -> Bool {
  @writer.set(entries)
  @unsaved = if @writer.has_failed { Unsaved { entries, base: @reader.value } } else { none }
  @unsaved is none
}

// Takes in what has been stored since, so that saving this tab's entries won't undo it.
fn catch_up() {
  waiting = @unsaved else return
  stored = @reader.value
  @unsaved = Unsaved { entries: merge_entries(waiting.base, waiting.entries, stored), base: stored }
}
