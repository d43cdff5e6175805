// What comes out of a radio. These types are all that the town learns of an interview, and a bleep
// has no room in it for the word that it covers.

// The kind of word that a place in a sentence calls for. A verb takes an object, in its plain form
// or its past, and an `ing` doesn't. The small words hold a sentence together, and can't be
// bleeped.
pub type Grammar = name | noun | plural | place | verb | past | ing | adj | adverb | small

// What a listener can tell about a bleep, from the sentence round it and from its length.
pub data Gap { grammar: Grammar, syllables: Int }

// The punctuation on each side of a word.
pub data Marks { before: Text = "", after: Text = "" }

pub fn Marks.around(self, text: Str) -> Text { "{@before}{text}{@after}" }

pub type Signal = clear(Text) | bleep(Gap)
pub data Heard { signal: Signal, marks: Marks = Marks {} }

// Writes a line out, with a block for each syllable of a bleep.
pub fn transcript(line: [Heard]) -> Text {
  line
    .map(heard => match heard.signal {
      :clear(text) => heard.marks.around(text)
      :bleep(gap) => heard.marks.around("█".repeat(gap.syllables))
    })
    .join(" ")
}
