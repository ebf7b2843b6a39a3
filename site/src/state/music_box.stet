// Plucks the notes that the crank passes.
import browser
import storage
import ../rules/tune { Note }

live muted = storage.slot("muted", false)
pub live is_on = not @muted.value

// A browser allows sound only after a click or a key press, so this is made for the first note.
var audio: AudioContext? = none

pub fn toggle() { @muted.set(@is_on) }

pub fn play(notes: [Note]) {
  if notes.is_empty() or not @is_on { return }
  if @audio is none and window.supports("AudioContext") { @audio = AudioContext() }
  context = @audio else return
  for note in notes {
    frequency = 440.0 * (F64(note.pitch - 69) / 12.0).exp2()
    start = context.current_time + note.delay

    // A tine has a long pure tone, and a short bright one above it.
    ring(context, frequency, note.loudness, start, 1.3)
    ring(context, 4.0 * frequency, note.loudness / 6.0, start, 0.25)
  }
}

fn ring(context: AudioContext, frequency: F64, loudness: F64, start: F64, seconds: F64) {
  tone = OscillatorNode(context, frequency: frequency)
  volume = GainNode(context, gain: 0.0)
  volume.gain.set_value_at_time(0.0, start)
  volume.gain.linear_ramp_to_value_at_time(loudness, start + 0.005)
  volume.gain.exponential_ramp_to_value_at_time(0.0005, start + seconds)
  tone.connect(volume)
  volume.connect(context.destination)
  tone.start(start)
  tone.stop(start + seconds)
}
