// The music box's waltz. Like the ink, its melody comes around with the belt, while the harmony
// under it changes from lap to lap.
import ./belt
import ./journey { Journey }
import ./landscape { Landscape }

// A pitch is a MIDI number, in which 60 is middle C. The delay is in seconds.
pub data Note { pitch: Int, loudness: F64, delay: F64 = 0.0 }

const beat_length = 20
const rest = 0

// A bar of three beats for each eighth of a lap, from a scale that suits every one of the
// harmonies.
const bars = [
  [76, rest, 79], [81, 79, 76], [74, rest, 72], [74, 76, rest],
  [79, rest, 81], [84, 81, 79], [76, 74, 76], [72, rest, rest],
]

const bass_notes: List<Int> = [48, 45, 53, 50, 48]

// What sounds as the walker reaches x.
pub fn notes_at(land: Landscape, walked: Journey, x: Int) -> List<Note> {
  if x > walked.end() { return [] }
  if x == walked.end() {
    return run_of(if walked.is_home() { [72, 76, 79, 84, 88] } else { [63, 62, 61, 54] })
  }

  is_lighting = land.lanterns.any(lantern => lantern.x == x and walked.lights(lantern))
  waltz_at(x) + if is_lighting { run_of([91, 96]) } else { [] }
}

fn run_of(pitches: List<Int>) -> List<Note> {
  List.filled_by(pitches.size, i => Note {
    pitch: pitches[i],
    loudness: 0.12,
    delay: 0.13 * F64(i),
  })
}

fn waltz_at(x: Int) -> List<Note> {
  if x % beat_length != 0 { return [] }
  beat = x % belt.length / beat_length
  bass = bass_notes[x / belt.length % bass_notes.size]
  harmony = Note {
    pitch: bass + [0, 7, 12][beat % 3],
    loudness: if beat % 3 == 0 { 0.12 } else { 0.05 },
  }

  melody = bars[beat / 3][beat % 3]
  if melody == rest { [harmony] } else { [harmony, Note { pitch: melody, loudness: 0.1 }] }
}

// What sounds as the crank goes from one position to another, either way. A jump is silent.
pub fn notes_between(land: Landscape, walked: Journey, from: Int, to: Int) -> List<Note> {
  if (to - from).abs() > 3 * beat_length { return [] }
  first = if from < to { from + 1 } else { to }
  List.filled_by((to - from).abs(), i => first + i).flat_map(x => notes_at(land, walked, x))
}
