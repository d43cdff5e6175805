// Turns a word into babble that has its rhythm and roughly its vowels. It's given only what went
// out, so a voice can't leak a covered word.
import ../rules/heard { Heard }
import ../rules/reel { syllable_time }
import ../rules/words { estimate_syllables, vowels }
import ../show/broadcast { Voice }
import ../show/calls { caller_pace }
import ./notes { Note, Vowel }

const syllable_seconds = F64(syllable_time) / 1000.0
const bleep_frequency = 1000.0

pub fn babble(voice: Voice, heard: Heard) -> List<Note> {
  match heard.signal {
    :bleep(gap) => [
      Note {
        at: 0.0,
        length: F64(gap.syllables) * syllable_seconds,
        volume: 0.14,
        timbre: :tone(bleep_frequency),
      },
    ]
    :clear(text) => pronounce(voice, text, heard.marks.after)
  }
}

fn pronounce(voice: Voice, text: Str, punctuation: Str) -> List<Note> {
  is_on_phone = voice is :phone(_)
  length = syllable_seconds * (if is_on_phone { F64(caller_pace) / 100.0 } else { 1.0 })
  syllables = syllables_of(text)

  var notes = List<Note>()
  for i, syllable in syllables {
    at = F64(i) * length
    if hiss_of(syllable.consonant) is some(frequency) {
      notes.push(Note { at, length: 0.05, volume: 0.12, timbre: :hiss(frequency) })
    }

    // The spelling picks the tune, so a word is sung the same way each time.
    lilt = F64((Int(syllable.consonant) + syllable.vowel + text.size) % 5) * 0.06
    pitch = pitch_of(voice) * (0.88 + lilt)
    is_last = i == syllables.size - 1
    end_pitch = pitch * glide(if is_last { punctuation } else { "" })
    vowel = Vowel { pitch, end_pitch, formants: formants_of(syllable.vowel), is_on_phone }
    notes.push(Note {
      at: at + 0.02,
      length: length * (if is_last { 1.35 } else { 0.95 }),
      volume: 0.5,
      timbre: :vowel(vowel),
    })
  }

  notes
}

// A syllable that starts with its vowel has a space for a consonant.
data Syllable { consonant: u8, vowel: u8 }

fn syllables_of(text: Str) -> List<Syllable> {
  var found = List<Syllable>(), previous: u8 = ' '
  for letter in text.lower_ascii().bytes {
    if vowels.has(letter) and not vowels.has(previous) {
      found.push(Syllable { consonant: previous, vowel: letter })
    }

    previous = letter
  }

  // A title such as "Mrs" is spelled without its vowels.
  if found.is_empty() { return [Syllable { consonant: previous, vowel: 'i' }] }
  found.truncate(min(found.size, estimate_syllables(text)))
  found
}

fn glide(punctuation: Str) -> F64 {
  if punctuation.contains("?") { return 1.45 }
  if punctuation.contains("!") { return 1.2 }
  if punctuation.contains(".") { 0.72 } else { 0.95 }
}

table pitch_of(voice: Voice) -> F64 {
  :studio(:gus)      => 150.0
  :studio(:otto)     => 88.0
  :studio(:marigold) => 245.0
  :studio(:bess)     => 180.0
  :studio(:tilly)    => 280.0
  :studio(_)         => 115.0
  :phone(:pym)       => 350.0
  :phone(:hobb)      => 105.0
  :phone(:farthing)  => 170.0
  :phone(:crake)     => 260.0
}

table formants_of(vowel: u8) -> (F64, F64) {
  'a'  => (780.0, 1300.0)
  'e'  => (540.0, 1850.0)
  'o'  => (500.0, 880.0)
  'u'  => (380.0, 1050.0)
  else => (330.0, 2300.0)
}

table hiss_of(consonant: u8) -> F64? {
  's' or 'z' or 'x'        => 6500.0
  't' or 'f' or 'h'        => 4000.0
  'c' or 'k' or 'j'        => 2400.0
  'p' or 'b' or 'd' or 'g' => 900.0
  else                     => none
}
