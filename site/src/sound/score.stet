// The notes for everything that the radio plays.
import ../show/broadcast { Output }
import ./babble { babble }
import ./notes { Note }

pub fn notes_for(output: Output) -> List<Note> {
  match output {
    :speech(voice, heard) => babble(voice, heard)
    :ring => telephone()
    :music => signature_tune()
  }
}

// A clapper rattles between two small bells.
fn telephone() -> List<Note> {
  List.filled_by(14, i => Note {
    at: F64(i) * 0.04,
    length: 0.2,
    volume: 0.08,
    timbre: :chime(if i % 2 == 0 { 1320.0 } else { 1660.0 }),
  })
}

// Each pair is a beat and a MIDI key. Eight bars of a waltz just fill the delay.
const melody = [
  (0, 67), (1, 72), (2, 76), (3, 79), (5, 76), (6, 77), (7, 76), (8, 74), (9, 69),
  (12, 67), (13, 71), (14, 74), (15, 77), (17, 71), (18, 72), (19, 67), (20, 76), (21, 72),
]

const bass = [48, 52, 50, 53, 43, 47, 43, 48]
const beat_seconds = 0.28

fn signature_tune() -> List<Note> {
  var notes = melody.map(((beat, key)) => pluck(beat, key, 0.16))
  for bar, key in bass {
    notes.extend([pluck(bar * 3, key, 0.2), pluck(bar * 3 + 1, key + 12, 0.06)])
  }

  notes
}

fn pluck(beat: Int, key: Int, volume: F64) -> Note {
  frequency = 440.0 * 2.0.pow(F64(key - 69) / 12.0)
  Note { at: F64(beat) * beat_seconds, length: 0.8, volume, timbre: :chime(frequency) }
}

// A church bell's overtones aren't whole multiples of its note, and the low ones last longest.
pub fn old_agnes() -> List<Note> {
  var notes = List<Note>()
  for stroke in 0..3 {
    for overtone in [0.5, 1.0, 1.19, 1.5, 2.0, 2.74] {
      notes.push(Note {
        at: F64(stroke) * 1.4,
        length: 4.0 / overtone,
        volume: 0.1,
        timbre: :chime(262.0 * overtone),
      })
    }
  }

  notes
}
