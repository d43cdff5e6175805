// The one way from the studio to the air.
import ./heard { Gap, Heard }
import ./words { Word }

// A word that was said, and whether the player covered it.
pub data Said { word: Word, is_covered: Bool = false }

// The aired line differs from the original in the covered words, and nowhere else.
pub fn air(line: [Said]) -> List<Heard> {
  claim result.size == line.size
  claim every i, said in line { result[i].marks == said.word.marks }
  claim every i, said in line {
    if said.is_covered {
      result[i].signal == :bleep(Gap { grammar: said.word.grammar, syllables: said.word.syllables })
    } else {
      result[i].signal == :clear(said.word.text)
    }
  }

  line.map(air_word)
}

pub fn air_word(said: Said) -> Heard {
  claim result.marks == said.word.marks
  claim result.signal
    == if said.is_covered {
      :bleep(Gap { grammar: said.word.grammar, syllables: said.word.syllables })
    } else {
      :clear(said.word.text)
    }

  word = said.word
  Heard {
    signal: if said.is_covered { :bleep(word.gap()) } else { :clear(word.text) },
    marks: word.marks,
  }
}

// Put any other words of the same grammar and length under the bleeps, and just the same thing goes
// out. So nothing that's worked out from an aired line can depend on what was covered.
pub proof fn bleeps_hide_their_words(one: [Said], other: [Said]) {
  require one.size == other.size
  require every i, said in one {
    if said.is_covered {
      other[i].is_covered
        and other[i].word.gap() == said.word.gap()
        and other[i].word.marks == said.word.marks
    } else {
      other[i] == said
    }
  }

  claim air(one) == air(other)
}
