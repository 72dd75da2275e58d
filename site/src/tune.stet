// The notes that go with a move. Each drop sounds as it stops, and a lower layer has a lower note.
import ./rules/column { Drop, Plot }
import ./rules/game { Outcome }
import ./turn { Turn, arrival }

// `at` and `length` are in seconds, and `pitch` is in hertz.
pub data Note { at: F64, pitch: F64, length: F64 }

// These are all from one pentatonic scale, so any drops that fall together make a chord.
const layer_pitches: List<F64> = [1046.5, 880.0, 784.0, 659.3, 587.3]
const fanfare: List<F64> = [523.3, 659.3, 784.0, 1046.5, 1318.5]

// The notes are in order of time.
pub fn tune_for(turn: Turn, outcome: Outcome) -> List<Note> {
  var notes = List<Note>()
  for x, drops in turn.showers {
    for drop in drops {
      notes.push(note_for(drop, turn.slid.layers, turn.slid.columns[x].plot))
    }
  }

  if outcome == :watered {
    for i, pitch in fanfare {
      notes.push(Note { at: turn.length() + 0.09 * F64(i), pitch, length: 1.2 })
    }
  }

  notes.sorted_by(note => note.at)
}

fn note_for(drop: Drop, layers: Size, plot: Plot) -> Note {
  at = arrival(drop)
  if drop.to < layers {
    return Note { at, pitch: layer_pitches[drop.to % layer_pitches.size], length: 0.25 }
  }

  match plot {
    :garden(_) => Note { at, pitch: 523.3, length: 1.0 }
    :sand => Note { at, pitch: 261.6, length: 0.2 }
    :hay => Note { at, pitch: 138.6, length: 0.7 }
  }
}
