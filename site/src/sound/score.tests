import ../rules/heard { Gap, Heard, Marks }
import ./notes { Vowel }

fn vowels_of(text: Str, after: Str = "") -> List<Vowel> {
  notes = notes_for(:speech(:studio(:gus), Heard { signal: :clear(text), marks: Marks { after } }))
  notes.filter_map(note => if note.timbre is :vowel(vowel) { some(vowel) } else { none })
}

expect ["bell", "glazed", "Otto", "wheelbarrow"].map(word => vowels_of(word).size) == [1, 1, 2, 3]
expect vowels_of("Mrs").size == 1

test "a question rises, and a statement falls" {
  expect vowels_of("Gus", after: "?").all(vowel => vowel.end_pitch > vowel.pitch)
  expect vowels_of("Gus", after: ".").all(vowel => vowel.end_pitch < vowel.pitch)
}

test "a bleep is one tone, whose length tells the syllables" {
  (syllables, milliseconds) = each((1, 190.0), (3, 570.0))
  notes =
    notes_for(:speech(:studio(:gus), Heard { signal: :bleep(Gap { grammar: :noun, syllables }) }))
  expect notes.map(note => (note.timbre, (note.length * 1000.0).round()))
    == [(:tone(1000.0), milliseconds)]
}

test "the tune ends before the first word goes out" {
  expect notes_for(:music).all(note => note.at + note.length <= 7.0)
}
