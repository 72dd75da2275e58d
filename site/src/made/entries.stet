// The entries of "Your skies": each made sky that a player has opened, with the latest first.
import json { Json, RawJson }
import ../rules/level { Level, made_id, stars_at_par }
import ../rules/scores { Scores }
import ./design { Design }

// The par is only for showing stars, so that a long list needs no search. Nothing is played by it.
pub data Entry is Json { design: Design, par: Size }

pub fn Entry.stars(self, scores: Scores) -> Int {
  claim every level: Level {
    if level.is_made and level.chart == @design.chart and level.par == @par {
      result == scores.stars(level)
    }
  }

  stars_at_par(@par, scores.best.get(made_id(@design.chart)) else return 0)
}

// Puts a sky first, under its present name, in place of any entry that it had.
pub fn after_adding(entries: [Entry], level: Level) -> List<Entry> {
  claim result
    == [Entry { design: Design { name: level.title, chart: level.chart }, par: level.par }]
      + entries.filter(other => other.design.chart != level.chart)

  [Entry { design: Design.of(level), par: level.par }] + after_removing(entries, level.chart)
}

pub fn after_removing(entries: [Entry], chart: Str) -> List<Entry> {
  claim result == entries.filter(other => other.design.chart != chart)

  entries.filter(entry => entry.design.chart != chart)
}

// Joins two tabs' changes to the list `base`. The other tab's are the later, so the skies that it
// opened come first, and those that it removed stay removed.
pub fn merge_entries(base: [Entry], ours: [Entry], theirs: [Entry]) -> List<Entry> {
  // Nothing that they saved or removed is undone.
  claim every entry in theirs { base.has(entry) or result.has(entry) }
  claim every entry in result {
    is_in(entry, theirs) or (ours.has(entry) and not is_in(entry, base))
  }

  // Any other sky of ours is still there.
  claim every entry in ours {
    is_in(entry, result) or (is_in(entry, base) and not is_in(entry, theirs))
  }

  opened = opened_since(base, theirs)
  opened + ours.filter(
    entry => not lists(opened, entry) and (lists(theirs, entry) or not lists(base, entry))
  )
}

// Whether a list has this sky, under any name.
spec fn is_in(sky: Entry, entries: [Entry]) -> Bool {
  any entry in entries { entry.design.chart == sky.design.chart }
}

fn lists(entries: [Entry], sky: Entry) -> Bool {
  entries.any(entry => entry.design.chart == sky.design.chart)
}

// The entries that are new or renamed, or have passed one that was ahead of them.
fn opened_since(base: [Entry], entries: [Entry]) -> List<Entry> {
  var opened = List<Entry>(), ahead = base.size
  for entry in reverse entries {
    if base[..ahead].find_last_where(it => it == entry) is some(place) {
      ahead = place
    } else {
      opened.insert(0, entry)
    }
  }

  opened
}

// Returns none if the text isn't a list. An entry that can't be read is left out, and so is a
// second one for the same sky.
pub fn read_entries(text: Str) -> List<Entry>? {
  var entries = List<Entry>(), charts = Set<Text>()
  for saved in try json.try_decode<List<RawJson>>(text) {
    entry = json.try_decode<Entry>(saved.text()) else continue
    if entry.design.is_well_formed() and charts.add(entry.design.chart) { entries.push(entry) }
  }

  entries
}
