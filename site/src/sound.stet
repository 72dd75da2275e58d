// Plays the notes of a move, unless the sound has been turned off.
import browser
import storage
import ./tune { Note }
import ./turn { duration_of }

live muting = storage.slot("muted", false)
pub live is_muted = @muting.value

pub fn toggle() { @muting.set(not @is_muted) }

// A browser allows sound only after a click or a key press, so this is made for the first move.
var audio: AudioContext? = none

// Each note waits its turn here, and isn't handed to the browser early, so that Undo can stop it.
pub action perform(notes: List<Note>) {
  restart if running

  if @is_muted or not window.supports("AudioContext") { return }
  if @audio is none { @audio = AudioContext() }
  var now = 0.0
  for note in notes {
    await sleep(duration_of(note.at - now))
    now = note.at
    if not @is_muted and @audio is some(context) { strike(context, note) }
  }
}

pub fn hush() { perform.stop() }

// The pitch bends up as the note starts, which is what makes it sound like a drip.
fn strike(context: AudioContext, note: Note) {
  now = context.current_time
  tone = OscillatorNode(context, type: :sine)
  tone.frequency.set_value_at_time(note.pitch * 0.75, now)
  tone.frequency.exponential_ramp_to_value_at_time(note.pitch, now + 0.035)
  volume = GainNode(context)
  volume.gain.set_value_at_time(0.0, now)
  volume.gain.linear_ramp_to_value_at_time(0.1, now + 0.008)
  volume.gain.exponential_ramp_to_value_at_time(0.001, now + note.length)
  tone.connect(volume)
  volume.connect(context.destination)
  tone.start(now)
  tone.stop(now + note.length)
}
