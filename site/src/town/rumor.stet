// A line of the broadcast, as one listener retells it.
import ../rules/heard { Heard, Marks }
import ./listeners { Listener }
import ./mind { Context, Mind }
import ./topics { Person, Topic }
import ./vocabulary { Term }

const fervor_per_cue = 4

pub type Source = heard(Text) | guessed(Term)
pub data Piece { source: Source, marks: Marks }

pub fn Piece.text(self) -> Text {
  match @source {
    :heard(text) => text
    :guessed(term) => term.text
  }
}

pub data Rumor { teller: Listener, pieces: List<Piece> }

// Fills each gap in turn. There has to be a term that fits each, as the scripts' tests make sure.
pub fn retell(mind: Mind, line: [Heard], gossip: [Text], terms: [Term]) -> Rumor {
  claim result.teller == mind.listener and is_retelling(result, line)
  claim is_chosen_by(mind, result.pieces, line, gossip, terms)

  var context = Context { sentence: line.filter_map(clear_text), gossip }
  var pieces = List<Piece>()
  for heard in line {
    invariant context.sentence == line.filter_map(clear_text) + guessed_words(pieces)

    source: Source = match heard.signal {
      :clear(text) => :heard(text)
      :bleep(gap) => :guessed(mind.guess(gap, context, terms) else panic("no word fits the gap"))
    }

    if source is :guessed(term) { context.sentence.push(term.text) }
    pieces.push(Piece { source, marks: heard.marks })
  }

  Rumor { teller: mind.listener, pieces }
}

pub spec fn is_retelling(rumor: Rumor, line: [Heard]) -> Bool {
  rumor.pieces.size == line.size and every i, heard in line { is_faithful(rumor.pieces[i], heard) }
}

// A word that was heard is repeated exactly, and a bleep becomes a word of its grammar and length.
spec fn is_faithful(piece: Piece, heard: Heard) -> Bool {
  piece.marks == heard.marks and match heard.signal {
    :clear(text) => piece.source == :heard(text)
    :bleep(gap) => piece.source is :guessed(term)
      and term.grammar == gap.grammar
      and term.syllables == gap.syllables
  }
}

// Each guess is the one that this mind likes best. It goes by the words that were heard, its own
// guesses earlier in the line, and the gossip.
pub spec fn is_chosen_by(
  mind: Mind,
  pieces: [Piece],
  line: [Heard],
  gossip: [Text],
  terms: [Term],
) -> Bool {
  every i, piece in pieces {
    if piece.source is :guessed(guess) {
      any context: Context {
        context.sentence == line.filter_map(clear_text) + guessed_words(pieces[..i])
          and context.gossip == gossip
          and mind.likes_best(guess, context, terms)
      }
    }
  }
}

spec fn guessed_words(pieces: [Piece]) -> [Text] {
  pieces.flat_map(piece => if piece.source is :guessed(term) { [term.text] } else { [] })
}

fn clear_text(heard: Heard) -> Text? {
  if heard.signal is :clear(text) { text } else { none }
}

pub fn Rumor.text(self) -> Text {
  @pieces.map(piece => piece.marks.around(piece.text())).join(" ")
}

pub fn Rumor.guesses(self) -> List<Term> {
  @pieces.filter_map(piece => if piece.source is :guessed(term) { some(term) } else { none })
}

// The guess that makes the headline. A rumor only starts from a line with a bleep, so there is one.
pub fn Rumor.worst_guess(self) -> Term {
  @guesses().max_by(term => term.scandal) else panic("a rumor has no guess")
}

// Everyone that it names, whether they were heard or guessed.
pub fn Rumor.people(self) -> List<Person> {
  Person.all.filter(person => @pieces.any(piece => piece.text() == person.label()))
}

// How worked up the teller is. That's mostly a matter of whether the words that they did hear touch
// on their obsession, which is how a player can choose whom to provoke.
pub fn Rumor.fervor(self) -> Int {
  obsession = Topic.theme(@teller.obsession)
  cues = @pieces.count(piece => piece.source is :heard(text) and obsession.is_suggested_by(text))
  cues * fervor_per_cue + @guesses().sum(term => Int(term.scandal))
}
